# The recorder's clock jumped back.
7 submit write-1
6 complete write-1
