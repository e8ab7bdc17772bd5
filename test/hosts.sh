#!/bin/sh
set -eu
# Builds the library for C, and runs its callers. It starts in the project's folder.

stet build --lib c ascent.stet -o dist/c

# The sanitizers catch a caller that leaks or misuses what the library returns.
compile() {
  cc -O2 -Wall -Wextra -Werror -fsanitize=address,undefined -fno-sanitize-recover=all \
    -iquote dist/c "hosts/c/$1.c" dist/c/libascent.a -pthread -o "dist/$1"
}

compile ascent_test
dist/ascent_test

compile wreck
dist/wreck > dist/wreck.txt
diff hosts/c/wreck.expected dist/wreck.txt

# README.md has to show its example, and what that prints, just as they are.
readme_block() { sed -n "/^\`\`\`$1\$/,/^\`\`\`\$/p" README.md | sed '1d;$d'; }

compile first_dive
dist/first_dive > dist/first_dive.txt
readme_block c | diff - hosts/c/first_dive.c
readme_block text | diff - dist/first_dive.txt
