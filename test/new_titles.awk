# Prints 150,000 new titles, for the scripts beside this. A third are by one author, so they crowd
# into a single gap.
BEGIN {
  srand(1)
  for (book = 0; book < 150000; book++) {
    if (book % 3 == 0) {
      printf "J 599.63 ? | Mwangi, Grace | Tale %d\n", book
    } else {
      author = sprintf("%c%c%c", 65 + int(rand() * 26), 97 + int(rand() * 26), 97 + int(rand() * 26))
      printf "J %03d.%d ? | %s | Tale %d\n", rand() * 1000, 1 + rand() * 9, author, book
    }
  }
}
