context,same_as
100,200
200,300
