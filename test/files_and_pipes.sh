#!/bin/sh
# Sends the built program's outputs to files, links and pipes, and sees what a failure leaves
# behind. Names such as /dev/fd/7, and closed streams, are in descriptors.py.
set -eu

lull_key=$(dirname "$0")/expected/lull.csv

# Most of the checks compare what they get with this map.
"$PROGRAM" skull --size 300 -o map.png

a_pipe_gets_the_same_bytes_as_a_file() {
  "$PROGRAM" skull --size 300 -o - | cmp - map.png

  # A larger map goes in several batches.
  "$PROGRAM" skull --size 1100 -o large.png
  "$PROGRAM" skull --size 1100 -o - | cmp - large.png
}

runs_that_write_one_file_at_once_leave_a_whole_map() {
  "$PROGRAM" other --size 300 -o other.png
  "$PROGRAM" skull --size 300 -o shared.png &
  first=$!
  "$PROGRAM" other --size 300 -o shared.png
  wait "$first"
  cmp -s shared.png map.png || cmp shared.png other.png
}

a_link_stays_a_link() {
  ln -s linked.png link.png
  "$PROGRAM" skull --size 300 -o link.png
  test -L link.png
  cmp linked.png map.png
}

a_device_or_a_named_pipe_is_written_where_it_is() {
  "$PROGRAM" skull --size 300 -o /dev/null
  "$PROGRAM" skull --size 300 -o /dev/stdout | cmp - map.png
  mkfifo pipe
  "$PROGRAM" skull --size 300 -o pipe &
  cmp pipe map.png
  wait $!
}

either_output_may_be_a_pipe_and_the_key_leaves_the_map_alone() {
  lull="Lull --coast smooth --peaks flat --grid hex --cells 2 --size 300"
  "$PROGRAM" $lull -o alone.png
  "$PROGRAM" $lull -o - --key beside.csv | cmp - alone.png
  cmp beside.csv "$lull_key"
  "$PROGRAM" $lull -o beside.png --key - | cmp - "$lull_key"
  cmp beside.png alone.png
}

a_map_that_runs_out_of_room_leaves_just_what_was_there() {
  mkdir full
  cp map.png full/old.png
  ln -s old.png full/link.png
  for name in old.png link.png new.png; do
    code=0
    (ulimit -f 400 && exec "$PROGRAM" skull -o "full/$name") 2> message || code=$?
    test "$code" = 1
    grep -q "too large" message
    cmp full/old.png map.png
    test "$(ls -A full | tr '\n' ' ')" = "link.png old.png "
  done
}

# The checks below run in this folder, and mustn't change it.
mkdir files files/folder
echo map > files/old.png
echo key > files/old.csv
ln files/old.png files/hard
ln -s old.png files/link
ln -s new files/link-to-nothing
ln -s . files/here
names=$(ls -A files)

# It exits with this code and these words, prints nothing, and leaves the files as they were.
stops() {
  code=$1 words=$2 found=0
  shift 2
  (cd files && "$PROGRAM" Lull --size 50 "$@") > printed 2> message || found=$?
  test "$found" = "$code"
  grep -q -e "$words" message
  test ! -s printed
  test "$(ls -A files)" = "$names"
  test "$(cat files/old.png files/old.csv)" = "$(printf 'map\nkey')"
}

a_mistake_in_the_options_writes_nothing() {
  stops 2 --grid --key -
  stops 2 80 --grid hex --cells 81 --key -
}

two_names_for_one_place_are_refused() {
  # The last one is where `stops` sends standard output.
  for pair in "- -" "old.png link" "old.png hard" "new here/new" "new link-to-nothing" \
    "- /dev/stdout" "- /dev/fd/1" "- ../printed"; do
    set -- $pair
    stops 2 "same place" --grid hex -o "$1" --key "$2"
    stops 2 "same place" --grid hex -o "$2" --key "$1"
  done
}

neither_output_is_written_unless_both_can_be_opened() {
  for bad in folder lost/new old.csv/new; do
    for good in old.png link new -; do
      stops 1 "$bad" --grid hex -o "$good" --key "$bad"
      stops 1 "$bad" --grid hex -o "$bad" --key "$good"
    done
  done
}

a_map_that_runs_out_of_room_leaves_the_old_key_too() {
  (ulimit -f 4 && stops 1 "too large" --grid hex -o old.png --key old.csv)
}

a_pipe_gets_the_same_bytes_as_a_file
runs_that_write_one_file_at_once_leave_a_whole_map
a_link_stays_a_link
a_device_or_a_named_pipe_is_written_where_it_is
either_output_may_be_a_pipe_and_the_key_leaves_the_map_alone
a_map_that_runs_out_of_room_leaves_just_what_was_there
a_mistake_in_the_options_writes_nothing
two_names_for_one_place_are_refused
neither_output_is_written_unless_both_can_be_opened
a_map_that_runs_out_of_room_leaves_the_old_key_too
