#!/bin/sh
# Tests `digest -o` in the built program.
. "$(dirname "$0")/helpers.sh"

a_file_to_be_digested_is_kept_however_either_is_named() {
  make_heap
  make_tree
  for file in tree/sub/file folder_link/file file_link hard_link "$PWD/tree/sub/file"; do
    for path in $ways -; do
      expect_exit 3 "$PROGRAM" digest -o "$file" heap "$path" < tree/sub/file
      if [ -d "$path" ]; then why="it isn't a listing"; else why="it's one of the files to be digested"; fi
      expect_text err "\"$file\": $why"
      cmp copy "$file"
    done
  done
}
check a_file_to_be_digested_is_kept_however_either_is_named

a_draft_is_kept_however_oddly_it_is_named() {
  make_heap
  make_tree
  for file in hard_link hard_link/ hard_link/. missing/../hard_link tree/../hard_link /dev/stdin; do
    expect_exit 3 "$PROGRAM" digest -o "$file" heap < hard_link
    cmp copy hard_link
  done
}
check a_draft_is_kept_however_oddly_it_is_named

a_listing_in_its_heap_is_renewed_unless_it_is_a_path_or_standard_input() {
  mkdir kept
  seq 1 100 | tee draft > kept/draft
  "$PROGRAM" digest kept > expected
  "$PROGRAM" digest draft | tee old_listing > kept/list
  ln kept/list kept/twin
  ln -s kept/list kept_link
  for path in kept/list kept/twin kept_link /dev/stdin -; do
    expect_exit 3 "$PROGRAM" digest -o kept/list kept "$path" < kept/list
    expect_text err "it's one of the files to be digested"
    cmp old_listing kept/list
  done
  expect_exit 0 "$PROGRAM" digest -o kept_link kept
  diff expected kept/list
}
check a_listing_in_its_heap_is_renewed_unless_it_is_a_path_or_standard_input

# Some of these begin like a listing, and `group` has to refuse them as quickly.
gigabytes_with_no_line_ending_are_refused_at_once() {
  seq 1 100 > draft
  for start in '' '6:16:F:F:F:F  note\n' '6:16:F:F:F:F  note'; do
    printf "$start" > zeros
    truncate -s 64G zeros
    expect_exit 3 timeout 5 "$PROGRAM" digest -o zeros draft
    expect_text err "it isn't a listing"
    expect_exit 2 timeout 5 "$PROGRAM" group zeros
  done
  rm zeros
}
check gigabytes_with_no_line_ending_are_refused_at_once

pipes_and_devices_are_refused_except_dev_null() {
  seq 1 100 > draft
  mkfifo pipe
  for file in pipe /dev/full; do
    expect_exit 3 timeout 60 "$PROGRAM" digest -o "$file" draft
    expect_text err "can't save \"$file\""
  done
  expect_exit 0 "$PROGRAM" digest -o /dev/null draft /dev/null - < /dev/null
}
check pipes_and_devices_are_refused_except_dev_null

batches_are_saved_as_printed_and_a_link_and_a_mode_are_kept() {
  make_many
  "$PROGRAM" digest many > expected
  mkdir saved
  "$PROGRAM" digest expected > saved/list
  chmod 600 saved/list
  ln -s saved/list list_link
  expect_exit 0 "$PROGRAM" digest -o list_link many
  diff expected saved/list
  diff /dev/null out
  test -L list_link
  test "$(stat -c %a saved/list)" = 600
}
check batches_are_saved_as_printed_and_a_link_and_a_mode_are_kept

make_saved_listing() {
  make_many
  mkdir saved
  "$PROGRAM" digest many | tee old_listing > saved/list
}

expect_no_trace() {
  diff old_listing saved/list
  test "$(ls -A saved)" = list
}

# It's killed after two batches, once it has opened the pipe.
a_run_that_is_killed_leaves_no_trace() {
  make_saved_listing
  mkfifo pipe
  "$PROGRAM" digest --text -o saved/list many pipe &
  timeout 60 sh -c "exec 3> pipe; kill -KILL $!"
  expect_exit 137 wait $!
  expect_no_trace
}
check a_run_that_is_killed_leaves_no_trace

# The write meets a limit on a file's size.
a_save_that_fails_partway_leaves_no_trace() {
  make_saved_listing
  expect_exit 3 sh -c 'trap "" XFSZ; ulimit -f 16; exec "$PROGRAM" digest --text -o saved/list many'
  expect_text err "can't save \"saved/list\""
  expect_no_trace
}
check a_save_that_fails_partway_leaves_no_trace
