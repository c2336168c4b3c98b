# Whether to read the file.
0
1
