# treesearch

Keyword search inside trees. It finds the smallest parts of a nested document that contain all the query words, and ranks them by how closely the words sit together.
