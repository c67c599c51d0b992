#!/bin/sh
# Runs the built program, $PROGRAM, on a very large course and a very large team, with and without
# decisions and a pass mark, and checks the totals and limits in what it prints. Last, it checks the
# exit code on a full disk.
set -e

# Prints a course of $1 teams of $2. Every rating is multiplied by $3, and $4 is each self-rating.
course() {
  awk -v teams="$1" -v size="$2" -v scale="$3" -v self="$4" 'BEGIN {
    srand(1)
    print "step: 0.25\nmax up: 4\nmax down: 6\ngrades: A 70, B 60, C 54, F 0"
    for (team = 0; team < teams; team++) {
      print "team t" team ": " 55 + team % 20
      for (rater = 0; rater < size; rater++) {
        printf "s%d.%d:", team, rater
        for (rated = 0; rated < size; rated++) {
          printf " %.3f", rated == rater ? self : int(rand() * 100) * scale
        }
        print ""
      }
    }
  }'
}

# Checks the totals and limits in the CSV $1, which should have $2 students.
check_marks() {
  # Quarters are exact in awk's arithmetic. The first five cells have no commas in them.
  tr -d '"' < "$1" | awk -F, -v rows="$2" '
    NR > 1 {
      move = $5 - $2
      total[$1] += move
      if (move > 4 || move < -6 || move * 4 != int(move * 4)) { print "not allowed: " $0; bad = 1 }
    }
    END {
      for (team in total) if (total[team] != 0) { print "wrong total: " team; bad = 1 }
      if (NR != rows + 1) { print "wrong number of rows: " NR; bad = 1 }
      exit bad
    }'
}

# Adds a decision about every student. Of each five, the first is fixed a point above the team's
# mark, the second has their form set aside, and the rest have the team's mark confirmed.
moderate() {
  awk -F': ' '
    { print }
    /^team / { mark = $2; place = 0 }
    /^s[0-9]/ {
      turn = place++ % 5
      action = turn == 0 ? "mark " (mark + 1) : turn == 1 ? "set aside" : "confirm " mark
      print "moderate " $1 ": " action ", viva"
    }'
}

# Prints how many students in the CSV $1 have less than 54.
count_fails() {
  tr -d '"' < "$1" | awk -F, 'NR > 1 && $5 < 54 { fails++ } END { print fails + 0 }'
}

# Fixes the first of each five students 6 below the team's mark, which leaves the others 1.5 above
# it if there are no ratings.
fix_low() {
  awk -F': ' '
    { print }
    /^team / { mark = $2; place = 0 }
    /^s[0-9]/ && place++ % 5 == 0 { print "moderate " $1 ": mark " (mark - 6) ", absent" }'
}

# Checks that the CSV $1, from fix_low, has the note for just those whom ratings take below $2.
check_lost_passes() {
  tr -d '"' < "$1" | awk -F, -v pass="$2" '
    NR > 1 {
      is_lost = !/fixed/ && $5 < pass && $2 + 1.5 >= pass
      lost += is_lost
      if (is_lost != /would pass with no ratings$/) { print "wrong note: " $0; bad = 1 }
    }
    END { exit bad || !lost }'
}

# Each trial is of $teams teams of $size. They have the plain course in course.txt, and its CSV in
# marks.csv.
marks_keep_totals_and_limits() {
  check_marks marks.csv "$((teams * size))"
}

fixed_marks_are_as_written() {
  moderate < course.txt | "$PROGRAM" --csv - > moderated.csv
  check_marks moderated.csv "$((teams * size))"
  fixed=$(tr -d '"' < moderated.csv | awk -F, '/fixed [(]viva[)]/ && $5 == $2 + 1' | wc -l)
  [ "$fixed" -eq "$((teams * size / 5))" ]
}

# Every team has at least 55, and ratings take some students below 54 unless that's the pass mark.
pass_mark_protects_everyone() {
  { echo "pass mark: 54"; cat course.txt; } | "$PROGRAM" --csv - > passed.csv
  check_marks passed.csv "$((teams * size))"
  [ "$(count_fails marks.csv)" -gt 0 ]
  [ "$(count_fails passed.csv)" -eq 0 ]
}

# The teams on 55 are below this pass mark.
lost_passes_are_noted() {
  { echo "pass mark: 56"; sed 's/C 54/C 56/' course.txt; } | fix_low > below.txt
  "$PROGRAM" --csv below.txt > below.csv
  check_marks below.csv "$((teams * size))"
  check_lost_passes below.csv 56
}

scale_and_self_ratings_change_nothing() {
  course "$teams" "$size" 0.375 1000 | "$PROGRAM" --csv - > rescaled.csv
  cmp marks.csv rescaled.csv
}

# Runs each trial on $1 teams of $2. If one fails, it's the last that was named.
run_trials() {
  teams=$1 size=$2
  course "$teams" "$size" 1 0 > course.txt
  "$PROGRAM" --csv course.txt > marks.csv
  for trial in \
    marks_keep_totals_and_limits \
    fixed_marks_are_as_written \
    pass_mark_protects_everyone \
    lost_passes_are_noted \
    scale_and_self_ratings_change_nothing
  do
    echo "$teams of $size: $trial"
    "$trial"
  done
}

run_trials 10000 5
run_trials 1 120

# A report that couldn't be written isn't taken for a success.
if [ -w /dev/full ]; then
  course 1 3 1 0 > course.txt
  status=0
  "$PROGRAM" course.txt > /dev/full 2> error.txt || status=$?
  [ "$status" = 3 ]
  grep -q 'the output is incomplete' error.txt
fi
