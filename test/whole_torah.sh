# What the scripts that run a reading as long as the whole Torah share. They source this file.

# Runs a command that should print a plan with a warning.
expect_behind() {
  code=0
  "$PROGRAM" "$@" || code=$?
  [ "$code" = 1 ]
}

# Writes all/reading.txt: the settings on standard input, and then 20,000 phrases of four words.
# If it's given a number, an aliyah begins every that many phrases.
write_whole_torah() {
  mkdir all
  {
    printf 'student: Maya\nreading: The whole Torah\nceremony: 2037-01-10\npace: 30\n'
    cat
    awk -v size="${1:-0}" 'BEGIN {
      for (i = 0; i < 20000; i++) {
        if (size > 0 && i % size == 0) printf "aliyah: A%d\n", i / size + 1
        printf "p%d | 4 | m%d\nbreak\n", i + 1, i % 27
      }
    }'
  } > all/reading.txt
}

# Settings for an hour on six days a week, and three days that are long enough for a rehearsal.
an_hour_a_day() {
  printf 'start: 2027-01-10\npractice: Sun Mon Tue Wed Thu Fri 60\non: 2037-01-05..2037-01-07 1440\n'
}
