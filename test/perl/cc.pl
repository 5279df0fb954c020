# Works for as many seconds as it's told to.
1 until (times)[0] + (times)[1] >= $ARGV[0];
