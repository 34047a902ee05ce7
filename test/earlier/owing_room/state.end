
427187955 25556 40 2 6301
