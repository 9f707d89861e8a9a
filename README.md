# Will This Part Fit

A full-screen terminal program for a parts counter.

    stet build
    tmp/main demo
