#!/bin/sh
# Searches 100 MB of short events with the built demo, and then a long event with a limit.
set -eu

mkdir -p tmp
work=$(mktemp -d tmp/large_log.XXXXXX)
trap 'rm -rf "$work"' EXIT
stet build demo/search.stet -o "$work/search" >/dev/null

# Each round has five lines, and none of them has order 7.
round='12:00:01 ERROR lost Order(id=8, to="Smi
	at com.example.Shop.save(Shop.java:42)
12:00:02 INFO saved user=ann order=Order(id=70, items=[1, 2])
{"log":"saved Order(id=9) for Ann Smith, who asked for it twice"}
2027-01-08 12:00:03 DEBUG nothing happened here'
{
  echo 'INFO Order(id=7)'
  yes "$round" | head -n 2000000
  echo 'INFO Order(id='
} >"$work/log"

found=$("$work/search" Order id 7 <"$work/log")
if [ "$found" != "$(printf 'line 1: sure\nline 2000002: possible')" ]; then
  echo "expected a sure match on the first line and a possible one on the last, and found:" >&2
  echo "$found" | head >&2
  exit 1
fi

# 10 MB of short events, and then one of 10 MB, of which only the start is read.
{
  yes "$round" | head -n 200000
  printf 'DEBUG Batch(id=7, rows=['
  seq -f 'Row(n=%.0f), ' 0 675000 | tr -d '\n'
  echo 'Row(n=last)])'
} >"$work/log"

found=$("$work/search" --limit 65536 Batch id 7 <"$work/log")
beyond=$("$work/search" --limit 65536 n last <"$work/log")
if [ "$found" != 'line 200001: sure' ] || [ -n "$beyond" ]; then
  echo "expected a sure match for the batch and none for its last row, and found:" >&2
  echo "$found $beyond" | head >&2
  exit 1
fi
