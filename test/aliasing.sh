#!/bin/sh
# Tests that the built program gives one line to a file that it reaches twice.
. "$(dirname "$0")/helpers.sh"

a_pipe_with_two_names_is_read_once_and_whole() {
  seq 1 50000 > numbers
  cat numbers | "$PROGRAM" digest - /dev/stdin > out 2> err
  "$PROGRAM" digest - < numbers | diff - out
}
check a_pipe_with_two_names_is_read_once_and_whole

a_file_is_listed_under_its_first_name_and_a_copy_under_its_own() {
  make_tree
  for first in $ways; do
    "$PROGRAM" digest "$first" > expected
    "$PROGRAM" digest copy >> expected
    for second in $ways "$PWD/tree"; do
      expect_exit 0 "$PROGRAM" digest "$first" copy "$second"
      diff expected out
    done
  done
}
check a_file_is_listed_under_its_first_name_and_a_copy_under_its_own

a_file_that_is_also_standard_input_is_listed_under_its_name() {
  make_tree
  "$PROGRAM" digest copy > expected
  expect_exit 0 "$PROGRAM" digest - copy < copy
  diff expected out
  expect_text err '"-": passed over, as it'\''s the same file as "copy"'

  # That holds for each way to reach it, wherever - comes, and even if part of the input has been read.
  for way in $ways /dev/stdin; do
    "$PROGRAM" digest copy "$way" < tree/sub/file > expected
    for paths in "- copy $way" "copy - $way" "copy $way -" "- copy $way hard_link"; do
      for skipped in 0 10; do
        { head -c $skipped > /dev/null; expect_exit 0 "$PROGRAM" digest $paths; } < tree/sub/file
        diff expected out
        expect_text err "\"-\": passed over, as it's the same file as \"$(sed -n '$s/.*  //p' out)\""
      done
    done
  done
}
check a_file_that_is_also_standard_input_is_listed_under_its_name

standard_input_that_is_only_a_copy_keeps_its_line_and_its_place() {
  make_tree
  "$PROGRAM" digest copy | sed 's/copy$/-/' > expected
  "$PROGRAM" digest copy >> expected
  expect_exit 0 "$PROGRAM" digest - copy < tree/sub/file
  diff expected out
  cat copy | "$PROGRAM" digest - copy | diff expected -
}
check standard_input_that_is_only_a_copy_keeps_its_line_and_its_place
