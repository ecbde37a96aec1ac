# Gibbons Across the Gap

A cooperative crossing game for two to five friends, served over TCP to any line-by-line client.
