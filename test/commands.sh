#!/bin/sh
# Tests which files the built program reads, what it prints, and its exit codes.
. "$(dirname "$0")/helpers.sh"

links_and_pipes_are_read_only_if_named() {
  make_heap
  expect_exit 0 "$PROGRAM" digest heap
  sed 's|heap/numbers$|heap/pipe|' out > expected
  timeout 20 sh -c 'cat heap/numbers > heap/pipe' &
  expect_exit 0 "$PROGRAM" digest heap/pipe
  wait
  diff expected out

  ln -s heap shortcut
  expect_exit 0 "$PROGRAM" digest shortcut
  expect_text out '  shortcut/numbers'
}
check links_and_pipes_are_read_only_if_named

make_odd_name() {
  mkdir odd
  printf 'one' > "odd/$(printf 'a\377b')"
}

a_name_need_not_be_utf8() {
  make_odd_name
  expect_exit 0 "$PROGRAM" digest odd
  expect_text out '  odd/a\xffb'
}
check a_name_need_not_be_utf8

a_missing_file_is_an_error() {
  expect_exit 1 "$PROGRAM" digest missing
  expect_text err 'no such file or folder'
}
check a_missing_file_is_an_error

batches_come_out_in_order_even_after_an_error() {
  make_many
  expect_exit 1 "$PROGRAM" digest missing many
  seq -f 'many/%g' 10001 18193 > expected
  cut -d ' ' -f 3 out | diff expected -
  tail -n 1 out > last
  "$PROGRAM" digest many/18193 | diff last -
}
check batches_come_out_in_order_even_after_an_error

every_command_says_if_its_output_is_lost() {
  make_heap
  make_odd_name
  "$PROGRAM" digest heap odd > listing
  for arguments in 'digest heap' 'digest --text heap' 'compare listing' 'group listing'; do
    expect_exit 3 sh -c "\"\$PROGRAM\" $arguments > /dev/full"
    expect_text err 'the output is incomplete'
  done
}
check every_command_says_if_its_output_is_lost

help_gives_the_usage() {
  expect_exit 0 "$PROGRAM" --help
  expect_text out usage
}
check help_gives_the_usage
