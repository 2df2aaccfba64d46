
4000047917 2786 10 2 2421
