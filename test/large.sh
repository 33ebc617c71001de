#!/bin/sh
# Pipes catalogs that are far larger than any buffer through the built program, $PROGRAM.
set -eu

# Prints $1 this many times: $2.
repeat() { yes "$1" | head -n "$2" | tr -d '\n'; }

# Translates what the function $1 prints, and expects what $2 prints, and the exit code $3.
# $4 may be an option.
check() {
  actual=$("$1" | { code=0; "$PROGRAM" ${4-} 2> err || code=$?; echo "$code" > code; } | cksum)
  [ "$actual" = "$("$2" | cksum)" ] || { echo "$1: wrong output"; exit 1; }
  [ "$(cat code)" = "$3" ] || { echo "$1: expected exit code $3, but got $(cat code)"; exit 1; }
}

# One branch of 100 million characters gets 30 million of padding.
long_branch() { printf 'k={n,plural,other{'; repeat 'Save it € ' 10000000; echo '}}'; }
long_branch_translated() {
  printf 'k=[{n,plural,other{'
  repeat 'Šåṽé îţ € ' 10000000
  repeat '~~~~~~~ ' 3749999
  echo '~~~~~~~~}}]'
}
check long_branch long_branch_translated 0

long_branch_widened() {
  printf 'k=[{n,plural,other{'
  repeat 'Šåṽé îţ € ' 10000000
  repeat '語語語語語語語 ' 3749999
  echo '語語語語語語語語}}]'
}
check long_branch long_branch_widened 0 --pad=語

name() { repeat 0123456789 1000000; }
long_names() { name; printf '={'; name; printf ',plural,='; name; echo '{}other{}}'; }
long_names_translated() { name; printf '=[{'; name; printf ',plural,='; name; echo '{}other{}}]'; }
check long_names long_names_translated 0

long_rich() { printf 'k={d,date,'; name; printf '}{n,plural,offset:'; name; printf ' other{}}'; }
long_rich_translated() { printf 'k=['; long_rich | tail -c +3; printf ']'; }
check long_rich long_rich_translated 0

# Each line but the last is cut short, in a tag, a quote, a style or what might have been an entity.
unfinished() {
  for start in '<a ' '<a b="' '{d,date,' '&#'; do printf 'k=%s' "$start"; name; echo; done
  echo 'k="x">;'
}
unfinished_translated() {
  for start in '<a ' '<a b="' '{d,date,'; do printf 'k=[%s' "$start"; name; echo; done
  printf 'k=[&#'; name; repeat '~~~~~~~ ' 375000; echo '~]'
  echo 'k=["ẋ">;~~~~~]'
}
check unfinished unfinished_translated 1 --markup
printf -- "-:%s:3: this '%s' is never closed\n" 1 '<' 2 '<' 3 '{' | cmp - err

# The second brace isn't a name, and the stack knows where the first 64 opened.
open_braces() { printf 'a='; repeat '{{{{{{{{{{' 1000000; printf '\nb=x\n'; }
open_braces_translated() { printf 'a=['; repeat '{{{{{{{{{{' 1000000; printf '\nb=[ẋ~]\n'; }
check open_braces open_braces_translated 1
[ "$(grep -c 'never closed' err)" = 64 ]

many_malformed() { yes 'k=x {name' | head -n 1000000; }
many_malformed_translated() { yes 'k=[ẋ {name' | head -n 1000000; }
check many_malformed many_malformed_translated 1
seq -f "-:%.0f:5: this '{' is never closed" 1000000 | cmp - err
