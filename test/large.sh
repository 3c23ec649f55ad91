#!/bin/sh
# Compares drafts of about 20 MB, in ordinary and awkward shapes, and applies each edit list.
set -e

# Takes two drafts, a pattern for the whole summary that they should get, and the options, which by
# default are `-e list`. If that list is saved, it has to apply.
check() {
  first=$1 second=$2 expected=$3
  shift 3
  options=${*:--e list}
  case $expected in 'The drafts'*) expected_code=0 ;; *) expected_code=1 ;; esac
  code=0
  timeout 60 "$PROGRAM" compare "$first" "$second" $options > page || code=$?
  summary=$(tail -n 2 page | grep . | paste -s -d ' ' - | cut -c -200)
  if [ "$code" != "$expected_code" ] || ! echo "$summary" | grep -qx "$expected"; then
    echo "$first $second $options: expected '$expected', but got exit code $code and: $summary"
    exit 1
  fi
  case $options in *'-e list') "$PROGRAM" apply "$first" list | cmp - "$second" ;; esac
}

# Takes the drafts of the last check. With so much context, nothing is left out of them.
check_unabridged() {
  "$PROGRAM" compare "$1" "$2" --edits full-list --context 99999999 > /dev/null || [ $? = 1 ]
  cmp list full-list
}

# The summary goes on like this if lines were wrapped anew.
respaced='Only the spacing changed in .*'

# Prints 40,000 paragraphs. Takes a seed, the size of the vocabulary, and how many paragraphs come
# before they start to repeat.
write() {
  awk -v seed="$1" -v words="$2" -v period="$3" 'BEGIN {
    for (p = 0; p < 40000; p++) {
      if (p % period == 0) srand(seed)
      for (w = 1; w <= 80; w++) printf "w%d%s", rand() * words, w == 80 ? ".\n\n" : w % 16 ? " " : ". "
    }
  }'
}

# Replaces a word in each of 40 paragraphs.
revise() { awk 'NR % 2000 == 501 { $7 = "CHANGED" } 1' "$1"; }

# Moves 4 paragraphs a long way down.
move() {
  awk 'NR % 20000 == 1001 { held = $0; getline; next } NR % 20000 == 9015 { print held "\n" } 1' "$1"
}

write 1 50000 40000 > prose
write 2 4 40000 > few-words
write 3 50000 10 > repeats
for draft in prose few-words repeats; do
  revise $draft > revised
  move revised > moved
  check $draft moved '40 words deleted, 40 words inserted, 4 paragraphs moved.'
  check_unabridged $draft moved

  # A paragraph on each line, with no blank lines.
  grep . $draft > lines
  grep . moved > lines-moved
  check lines lines-moved '360 words deleted, 360 words inserted, 0 paragraphs moved.'
  check_unabridged lines lines-moved

  # The same words, with no paragraphs, lines or sentences to go by.
  tr -s '.\n' '  ' < $draft > flat
  tr -s '.\n' '  ' < revised > flat-revised
  check flat flat-revised '40 words deleted, 40 words inserted, 0 paragraphs moved.'
done

# Lines that moved are reused, and their marks count the lines that abridging left out.
grep . prose > lines
revise prose | move - | grep . > lines-moved
check lines lines-moved '360 words deleted, 360 words inserted, 0 paragraphs moved.'
check lines lines-moved \
  '40 words deleted, 40 words inserted, 0 paragraphs moved, 4 pieces reused.' \
  --reuse -e reuse-list
cmp list reuse-list
grep -q '^\[~reused at line 34507: ' page
grep -q '^{~reused from line 30501: ' page

# Case may change everywhere, or in a few places. A paragraph that moves too isn't identical.
tr a-z A-Z < prose > upper
revise upper > upper-revised
move upper-revised > upper-moved
revise prose | move - | awk 'NR % 200 == 51 { $0 = toupper($0) } 1' > some-upper
check prose upper 'The drafts differ only in case.' -i
check prose upper-revised '40 words deleted, 40 words inserted, 0 paragraphs moved.' -i
check prose upper-moved '360 words deleted, 360 words inserted, 0 paragraphs moved.' -i
check prose upper-moved '40 words deleted, 40 words inserted, .*, 4 pieces reused.' -i --reuse
check prose some-upper '40 words deleted, 40 words inserted, 4 paragraphs moved.' -i -e list

# Prints 100,000 clauses. Takes 1 to edit and reorder them, and 1 to put headings between them.
clauses() {
  awk -v is_revised="$1" -v has_headings="$2" 'BEGIN {
    for (p = 0; p < 100000; p++) {
      if (has_headings && is_revised) printf "Heading-%d-%0150d\n\n", p, 0
      n = is_revised ? (p + 50000) % 100000 : p
      for (w = 1; w <= 12; w++) printf "%s%d-%d ", is_revised && w == 6 ? "new" : "c", n, w
      print "\n"
      if (has_headings && !is_revised) printf "Heading-%d-%0150d\n\n", p, 0
    }
  }'
}

# They may all be in one change, or each in its own.
{ clauses 0 0; cat prose; } > block
{ cat prose; clauses 1 0; } > block-revised
clauses 0 1 > scattered
clauses 1 1 > scattered-revised
for draft in block scattered; do
  check $draft $draft-revised \
    '1,200,000 words deleted, 1,200,000 words inserted, 0 paragraphs moved.'
  check $draft $draft-revised \
    '100,000 words deleted, 100,000 words inserted, 0 paragraphs moved, 100,000 pieces reused.' \
    --reuse -e reuse-list
  cmp list reuse-list
done

# Prints three copies of a contract. Takes 1 to leave out one clause in a hundred.
contracts() {
  awk -v is_revised="$1" 'BEGIN {
    for (p = 0; p < 240000; p++) {
      n = p % 80000
      if (is_revised && n % 100 == 3) continue
      printf "Clause %d covers lot %d of the goods.\n\nInitialled by the buyer and the seller.\n\n", n, n
    }
  }'
}

contracts 0 > terms
contracts 1 > fewer-terms
check terms fewer-terms '36,000 words deleted, 0 words inserted, 0 paragraphs moved.'
grep . terms > lines
grep . fewer-terms > fewer-lines
check fewer-lines lines '0 words deleted, 36,000 words inserted, 0 paragraphs moved.'

# Prints 100,000 sections. Takes the text before each one's heading, and the text after it.
sections() {
  awk -v before="$1" -v after="$2" 'BEGIN {
    for (p = 0; p < 100000; p++) {
      printf "Section %d stays just as it was, and where it was.\n\n%s\n\nFees\n\n%s\n\n", p, before, after
    }
  }'
}

# Stray words are on opposite sides of each heading.
sections 'Notice goes to the office.' 'Pay monthly.' > headed
sections 'We ship.' 'Any dispute goes to the courts.' > reheaded
check headed reheaded '700,000 words deleted, 800,000 words inserted, 0 paragraphs moved.'
check_unabridged headed reheaded

# A byte-order mark changes no word, even if the top paragraph moves.
awk 'NR == 1 { held = $0; getline; next } NR == 9015 { print held "\n" } 1' prose > top-moved
for draft in prose top-moved; do { printf '\357\273\277'; cat $draft; } > bom-$draft; done
for pair in 'bom-prose top-moved' 'prose bom-top-moved' 'bom-prose bom-top-moved'; do
  check $pair '0 words deleted, 0 words inserted, 1 paragraph moved.'
  check_unabridged $pair
done

# A word changes in one paragraph in ten, and those are wrapped anew.
fold -s -w 72 prose > narrow
awk 'NR % 20 == 1 { $7 = "CHANGED" } 1' prose | fold -s -w 72 > narrow-edited
check narrow narrow-edited \
  "4,000 words deleted, 4,000 words inserted, 0 paragraphs moved. $respaced"
check_unabridged narrow narrow-edited
shown=$(grep -c '{+CHANGED' page)
[ "$shown" = 4000 ] || { echo "the copy shows $shown of the 4,000 changes"; exit 1; }

# A long draft can be saved, or come from a pipe. If it's the wrong one, nothing is written.
"$PROGRAM" apply narrow list --out rebuilt
cmp rebuilt narrow-edited
cat narrow | "$PROGRAM" apply /dev/stdin list | cmp - narrow-edited
sed '$s/^/ /' narrow > wrong
if "$PROGRAM" apply wrong list > rebuilt 2> err || [ -s rebuilt ] || ! grep -q different err; then
  echo "a list for another draft wasn't refused"
  exit 1
fi

# A full disk is ordinary trouble, however much is left to print.
cat prose prose prose prose > longest
"$PROGRAM" compare longest longest --edits list > page
code=0
"$PROGRAM" apply longest list > /dev/full 2> err || code=$?
if [ "$code" != 2 ] || ! grep -q 'the disk is full' err; then
  echo "a full disk gave exit code $code and: $(cat err)"
  exit 1
fi

# A pipe keeps its text if the other draft has to be read again, since it's still being written.
cp prose growing
timeout 60 sh -c 'while :; do printf " " >> growing; done' &
writer=$!
until [ "$(wc -c < growing)" -gt "$(wc -c < prose)" ]; do sleep 0.01; done
revise prose | "$PROGRAM" compare growing /dev/stdin > page || true
kill $writer
if ! tail -n 2 page | grep -q '^40 words deleted, 40 words inserted'; then
  echo "a growing draft and a pipe gave: $(tail -n 2 page | cut -c -200)"
  exit 1
fi

awk 'NF { p[n++] = $0 } END { while (n) print p[--n] "\n" }' prose > reversed
check prose reversed '0 words deleted, 0 words inserted, 39,999 paragraphs moved.'

fold -s -w 70 prose > wrapped
check prose wrapped "0 words deleted, 0 words inserted, 0 paragraphs moved. $respaced"

write 4 50000 40000 | tr w v > unrelated
check prose unrelated '3,200,000 words deleted, 3,200,000 words inserted, 0 paragraphs moved.'
check prose unrelated '3,200,000 words deleted, .*, 0 pieces reused.' --reuse -e reuse-list
cmp list reuse-list

head -c 20000000 /dev/zero | tr '\0' a > one-word
{ cat one-word; printf b; } > longer-word
check one-word longer-word '1 word deleted, 1 word inserted, 0 paragraphs moved.'

tr a '\n' < one-word > blank
{ cat blank; echo word; cat blank; } > nearly-blank
check blank nearly-blank '0 words deleted, 1 word inserted, 0 paragraphs moved.'
