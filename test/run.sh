#!/bin/sh
# Runs the built program, $PROGRAM, in an empty folder.
set -e

# Each answer has to arrive before the next command is sent, as it would for a player.
mkfifo commands answers
timeout 30 "$PROGRAM" --seed 1 < commands > answers &
exec 3> commands 4< answers
wait_for() {
  while read -r line <&4; do
    case $line in *"$1"*) return ;; esac
  done
  echo "the program never said: $1"
  exit 1
}

wait_for 'The year 800'
echo 'copy A1' >&3
wait_for 'The new book is A2.'
printf 'copy \377\n' >&3
wait_for "There's no book"
echo 'next' >&3
wait_for 'The year 810'
echo 'quit' >&3
wait_for 'You lay down your keys'
wait $!
