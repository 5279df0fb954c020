# Spends as many seconds as it's told to on tiny helpers.
until ((times)[2] + (times)[3] >= $ARGV[0]) {
  if (!fork) { $x++ for 1 .. 100000; exit 0 }
  wait;
}
