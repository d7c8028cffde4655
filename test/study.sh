#!/bin/sh
# Runs studies with the built program, on real cores and into real pipes and files.
set -eu

# This is too many instructions for an unoptimized test.
cat > expected <<'END'
Seeds 5 to 44, 4,000,000 instructions, 30,000 bytes of soup, mutation 1 in 200, reach 40
Ancestor of size 28: 11213079980000d652f041000000000012e4a0a4b800c84260000010

Mean genome size   mean    sd  least  seed  most  seed
nearest           24.51  1.03   22.5    22  26.7    36
lowest            23.79  1.70   18.7    29  26.1    31
tightest          22.90  2.09   17.0     6  26.4    33

Seed by seed              higher  same  lower      p
nearest against lowest        21     1     18  0.749
nearest against tightest      30     1      9  0.001
lowest against tightest       28     1     11  0.009

Lineages surviving   mean     sd  least  seed  most  seed
nearest             38.15  17.07      1     9    60    29
lowest              44.33  12.12     12    27    64    21
tightest            40.40  14.15      3     9    58    40

Seed by seed              higher  same  lower      p
nearest against lowest        14     2     24  0.143
nearest against tightest      17     3     20  0.743
lowest against tightest       23     1     16  0.337

Distinct genomes    mean     sd  least  seed  most  seed
nearest           151.25  15.26    106    21   181     8
lowest            155.38  12.46    126    28   179    22
tightest          145.78  15.70    110     9   181    27

Seed by seed              higher  same  lower      p
nearest against lowest        17     1     22  0.522
nearest against tightest      21     1     18  0.749
lowest against tightest       29     0     11  0.006

Borrowed instructions   mean     sd  least  seed  most  seed
nearest                3.05%  1.08%     2%     8    7%    43
lowest                 5.23%  2.86%     2%    44   15%     5
tightest               6.65%  4.35%     2%    19   20%     6

Seed by seed              higher  same  lower       p
nearest against lowest         5     8     27  <0.001
nearest against tightest       4     3     33  <0.001
lowest against tightest       10     7     23   0.035

                       nearest            lowest          tightest
Instructions    size  lineages    size  lineages    size  lineages
400,000        27.79    302.23   27.81    302.03   27.81    301.93
800,000        27.68    213.90   27.60    214.03   27.61    214.53
1,200,000      27.48    160.60   27.35    159.28   27.25    158.65
1,600,000      27.23    125.78   26.96    124.10   26.92    124.68
2,000,000      26.98    103.53   26.61    101.13   26.35    101.00
2,400,000      26.62     85.65   26.28     84.83   25.79     83.05
2,800,000      26.18     71.93   25.85     73.28   25.08     70.28
3,200,000      25.60     58.55   25.02     61.80   24.33     59.20
3,600,000      25.03     48.08   24.49     52.73   23.58     48.63
4,000,000      24.51     38.15   23.79     44.33   22.90     40.40
END
"$PROGRAM" --seeds 40 --seed 5 --size 30000 --instructions 4000000 --reach 40 > report
diff expected report

# These runs take very different times, so on several cores they end out of order.
uneven="--seeds 60 --size 300 --mutation 20 --instructions 300000"
for mode in "" --csv; do
  STET_CORES=1 "$PROGRAM" $uneven $mode > one
  for cores in 2 7; do
    STET_CORES=$cores "$PROGRAM" $uneven $mode > several
    cmp one several
  done
done

# The largest study ends on the largest seed.
largest="--seed 18446744073709541616 --seeds 10000 --size 300 --instructions 3000"
"$PROGRAM" $largest > report
tr -d , < report | awk '
  / against / { pairs++; if ($4 + $5 + $6 != 10000) failed = 1 }
  END { exit failed || pairs != 12 }
'
"$PROGRAM" $largest --csv > table
test "$(wc -l < table)" = 300001
tail -n 1 table | grep -q '^18446744073709551615,tightest,10,3000,'

# This would take many minutes, so each of these has to cut it short.
long="--seeds 10000 --instructions 20000000 --csv"

# One that's killed keeps its earlier seeds.
: > stopped
timeout 60 "$PROGRAM" $long >> stopped &
job=$!
while ! grep -q '^3,' stopped; do kill -0 $job; sleep 0.1; done
kill $job
wait $job || true
"$PROGRAM" --seeds 2 --instructions 20000000 --csv > expected
head -n 61 stopped | cmp expected -

{ code=0; timeout 60 "$PROGRAM" $long 2> err || code=$?; echo $code > code; } | head -n 15 > table
test "$(cat code)" = 141
test ! -s err

code=0
timeout 60 "$PROGRAM" $long >&- 2> err || code=$?
test "$code" = 1
grep -q 'output was lost' err

# A limit on the file's size stands in for a disk that fills part of the way through.
code=0
(trap '' XFSZ; ulimit -f 8; exec timeout 60 "$PROGRAM" $long > table 2> err) || code=$?
test "$code" = 1
grep -q 'output was lost' err
grep -q '^1,tightest,10,' table
