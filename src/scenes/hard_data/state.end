
2352433646 3844 18 2 2235
