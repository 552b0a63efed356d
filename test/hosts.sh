#!/bin/sh
# Builds the library, and runs its callers in C.
set -eu

stet build --lib c meter.stet -o dist/c
compile() {
  cc -O2 -Wall -Wextra -Werror -iquote dist/c "hosts/c/$1.c" dist/c/libmeter.a -pthread -o "dist/$1"
}

compile demo
dist/demo > dist/demo.txt
diff - dist/demo.txt <<'END'
rollover   20   20   25   25   20   20   total 130
replaced   20   20   26p  30   30   30   total 156
spike      10   15s  15s  10   10   10   total 70
gap        10   33s  34s  33s  10   24p  total 144
stuck      40   40s  40s  40s  40   40   total 240
exchange   40   40   30   40   40   40   total 230
power cut  20   20s   0s   0s  20s  20   total 80
END

compile refusal_test
dist/refusal_test

compile batch_test
dist/batch_test 20000 31
dist/batch_test 400 366

compile faults_test
dist/faults_test 300

compile exchange_test
dist/exchange_test 200

compile power_cut_test
dist/power_cut_test 200
