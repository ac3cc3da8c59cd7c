# Prints this many lines of this many shots, from all along the net, with each line a set of its own.
sheet() {
  LC_ALL=C awk -v lines="$1" -v shots="$2" -v weight="$3" 'BEGIN {
    for (i = 0; i < lines; i++) {
      printf "set-%d %.2f %.2f %.2f", i, i * 37 % 800 / 100, 0.3 + i % 17 / 10, 2.7 + i % 7 / 10
      for (j = 0; j < shots; j++) printf " %.2f:%d", 4 + (i * 31 + j * 397) % 2000 / 100, weight
      print ""
    }
  }'
}
