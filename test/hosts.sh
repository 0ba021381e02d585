#!/bin/sh
# Builds the library and its C caller, and runs them. It starts in the package's folder.
#
# Stet runs the scripts in test/, and these check the built library from C. The folder tests/ is for
# tests that are written in Stet, and has the model.
set -eu

out=tmp/hosts
stet build --lib c captions.stet -o $out
cc -O2 -Wall -Wextra -Werror -iquote $out hosts/c/caption.c $out/libcaptions.a -pthread -o $out/caption

# Memory errors and leaks fail the test too, on a machine that has valgrind.
memory_checker=
if command -v valgrind > /dev/null; then memory_checker="valgrind -q --leak-check=full --error-exitcode=9"; fi

$memory_checker $out/caption demo/places.txt 40 4 < demo/feed.txt > $out/demo.txt
diff -u demo/expected.txt $out/demo.txt

# refused MESSAGE FEED ARGUMENTS...
refused() {
  message=$1 feed=$2
  shift 2
  status=0
  printf "$feed" | $out/caption "$@" > $out/stdout.txt 2> $out/stderr.txt || status=$?
  if [ $status != 1 ] || [ -s $out/stdout.txt ] || ! grep -qF "$message" $out/stderr.txt; then
    echo "expected \"$message\", but it exited with $status and said: $(cat $out/stderr.txt)"
    exit 1
  fi
}

refused "report 5 isn't for a town in the atlas" 'report 5 17 4\nair\n' demo/places.txt 40 4
refused "there's no report 8 to correct" 'withdraw 8\nair\n' demo/places.txt 40 4
refused "have to be at least 1" 'air\n' demo/places.txt 40 0
refused "warning: some towns need 24 cells" 'report 1 6323 4\nair\n' demo/places.txt 21 4
refused "too narrow for the name of town 6323" 'report 1 6323 4\nair\n' demo/places.txt 21 4
refused "not an intensity: 5" 'report 1 17204 5\n' demo/places.txt 40 4
refused "not an intensity: 6" 'lowest 6\n' demo/places.txt 40 4
refused "zero byte" 'report 1 17205 1\n\000report 2 17204 7\nair\n' demo/places.txt 40 4

refused "not a number: few" 'pages few\n' demo/places.txt 40 4
for reports in '' 'report 1 17204 7\n'; do
  refused "limit allows fewer than two lines" "${reports}pages 0\nair\n" demo/places.txt 40 2
  refused "limit allows fewer than two lines" "${reports}pages -1\nair\n" demo/places.txt 40 2
  refused "limit allows fewer than two lines" "${reports}pages 1\nair\n" demo/places.txt 40 1
  refused "limit, which needs a width of 28" "${reports}pages 2\nair\n" demo/places.txt 27 2
done

for word in long Short shorter ''; do
  refused "only short can follow the height" 'air\n' demo/places.txt 40 4 "$word"
done
refused "usage" 'air\n' demo/places.txt 40 4 short short

printf '1 2 輪島市\n' > $out/orphan.txt
refused "the parent of place 1 isn't in the list" '' $out/orphan.txt 40 4
refused "the parent of place 1 isn't in the list" '' $out/orphan.txt 40 4 short

printf '1 - 北海道\n2 1 泊村\n3 1 根室\n4 3 泊村\n' > $out/unclear.txt
refused "the name of town 2 could mean another place" '' $out/unclear.txt 40 4
refused "the name of town 2 could mean another place" '' $out/unclear.txt 40 4 short

printf '1 - \227\326\223\207\n' > $out/shift_jis.txt
refused "UTF-8" '' $out/shift_jis.txt 40 4
refused "UTF-8" '' $out/shift_jis.txt 40 4 short

for script in changes limits short_names damaged nationwide readme; do
  python3 -B test/$script.py $out/caption $memory_checker
done

# The C example in README.md.
sed -n '/^```c$/,/^```$/{/^```/!p;}' README.md > $out/example.c
cc -Wall -Wextra -Werror -iquote $out $out/example.c $out/libcaptions.a -pthread -o $out/example
$memory_checker $out/example > $out/example.txt
echo '震度７　　輪島市' | diff -u - $out/example.txt
