# The scripts in test/ read this in, from the project's top.

# Builds the program $1 as tmp/$2, and again without AVX-512 as tmp/$2-no-avx512.
build_both_ways() {
  mkdir -p tmp
  stet build "$1" -o "tmp/$2"
  stet build "$1" --no-avx512 -o "tmp/$2-no-avx512"
}
