// The command's report of one seed.
import server/scenarios { run_command }
import ./main { cells, expect_output, small, with_tool }

test "a report compares the three policies as they evolve" with scenarios {
  expected = """
    Seed 3, 200,000 instructions, 3,000 bytes of soup, mutation 1 in 30, reach 100
    Ancestor of size 28: 11213079980000d652f041000000000012e4a0a4b800c84260000010

    At the end                        nearest            lowest          tightest
    Creatures                              52                60                46
    Mean genome size                     28.4              26.4              27.7
    Distinct genomes                       39                42                36
    Mean generation                      14.9              16.3              15.6
    Lineages founded                       52                52                52
    Lineages surviving                      4                 5                 4
    Living next to kin                    62%               27%               26%
      if they were shuffled               29%               23%               33%
    Births                                452               475               450
    Deaths                                401               416               405
    Mean bytes from parent                229               726               717
    Borrowed instructions                 16%                9%               15%
    Occupied bytes                      2,364             2,359             2,349
    Free bytes                            636               641               651
    Free blocks                            26                37                30
    History                  9c682ae05da76db1  eb9e75f1f4a94d6a  1d0edd18b1e8b164

                                     nearest                      lowest                    tightest
    Instructions    size  lineages  borrowed    size  lineages  borrowed    size  lineages  borrowed
    20,000          27.8        48        3%    27.8        48        3%    27.8        48        3%
    40,000          28.6        25       11%    29.2        25       12%    29.2        25       11%
    60,000          28.3        14        7%    28.3        14       11%    28.6        13       18%
    80,000          27.9        11       14%    29.7        11       11%    28.0        12       19%
    100,000         24.7         9       29%    29.3         8        9%    28.4        10       23%
    120,000         24.8         8       42%    28.1         6        5%    28.7         7       15%
    140,000         27.4         7       17%    27.5         5        9%    27.0         6       12%
    160,000         27.9         5       10%    26.9         5       12%    27.6         6       16%
    180,000         29.0         4       16%    26.5         5       10%    27.4         5       17%
    200,000         28.4         4       13%    26.4         5        9%    27.7         4       13%

    Genome size  nearest            lowest              tightest
    15                0%                2%                    0%
    21                0%                0%                    7%  #
    25                0%               10%  ##                0%
    26               31%  ######       50%  ##########        2%
    27               40%  ########      5%  #                61%  ############
    28               23%  #####        33%  #######          26%  #####
    44                0%                0%                    2%
    51                0%                0%                    2%
    52                4%  #             0%                    0%
    56                2%                0%                    0%
    other             0%                0%                    0%

    == nearest ==

    Lineage  creatures  share  mean size  founded by birth
    A               21    40%       29.0                16
    B               16    31%       29.1                28
    C               11    21%       27.0                41
    D                4     8%       27.0                39

    Creatures  size  genome
            5    28  11213079980000d652f041000000000012e4a0a4b800c84260590010
            3    27  112130799800d652f041000000000012e4a0a4b800c842601e0410
            2    26  11213079980000d652f04100000012e4a0a4b800c84260000010
            2    27  11213079984f00d652f043000640000012e4a0a4b800ca42600010
            2    28  11213079980000d652f041000000000212e4a0a4b800c84260590010

    |  ..........D.........A.........          C.B. .................| 20,000
    |  . D    ..DAD... ....A.. ........D.. C...C.B... . CB.B .... C  | 40,000
    |CCD.D.DDD.ADAD.A.. A...........A   B     .. .....B  B.BCD.... C.| 60,000
    |CCDDD.DDDAAD.  AA.D  ...... ..AA...A. ... .......BB ..DBD.. . CD| 80,000
    |CBBD.DDDDADD   AA. A.... .A.A A..A.A.A.  ........BB....B . B. C | 100,000
    |CBBD.DDDDDDDDDAAA A . .  .A.A A..  A.A  .. ....  BB.. .BB..B.CCD| 120,000
    |BA.D.ADDDDACDDAAADAADADDAADDDA  . .B  ..  C DBB. B.. .BB   B CCD| 140,000
    |BAADAADDADAC    DAA DDD D DDDAADDB.ABDBD B BBBBDB B.BDB..DDCAACC| 160,000
    | C CCAADADAA  AAAA  DDDADD B    CAAABBB  BBABBBDBB  BDBDCDDCAACC| 180,000
    |C A AAADA AAAAAAAA AA  AA ABBBBBBAAABBBBBADABBBDCBBDB ADBCCCBDC | 200,000

    == lowest ==

    Lineage  creatures  share  mean size  founded by birth
    A               20    33%       26.0                41
    B               16    27%       27.2                28
    C               13    22%       25.8                42
    D                6    10%       28.0                47
    E                5     8%       25.4                39

    Creatures  size  genome
            6    26  11213079980000d652f0410658000012e4a0a4b800c842600010
            4    28  11213079980000d652f041000080000012e4a0a4b800c842601c0010
            4    26  112130799800d652f041400000ce12e4a0a4b808c84260000010
            3    28  11213079980000d652f041000000000012e4a0a4ba00c84260000010
            2    26  11213079980000d652f0410006c0000012e4a0a4b800c8426010

    |C.................B.....E....C...D..D......B...EA...            | 20,000
    |C..D.EA.B...C....BC.....E.D A.....E.DA.....B.A.EAD....          | 40,000
    |C ...BA.B.EACD.BC.B..E..EDD.A. . . E.A.EEC... . .EBCD...C       | 60,000
    |AB.D BB.. EACDCEC.BB.CC.ADE.AAE.B... . EAB..D.  .EBD .. CDEE    | 80,000
    |ABADBBB..CEA E EBBDB.CBBAD.ABAE.B..  .BBAAE.D.DCBBBD     DE ..  | 100,000
    |AEADBEBCACEABEBCBBDB.ABBAD.ABBEABBCDAABBADE.DDEEBBDDBBBB        | 120,000
    |ACCABEBCCBBBCECABB CEAA AEBBCBEC AAEBAADACA DDEEAE C  DBE       | 140,000
    |ACAABEBCCBEBBECACBBCECAEABBACE CBAADB CB CBA B ACEA A  BA       | 160,000
    |CAACBCEDBBE BBAACCACD AAAB AAAAC BAD AABACBA CCBCB C EBBEE      | 180,000
    |EA CBBEDBAAABCA ACCEDBEAAADCBBA EBABABACAAACDAABDBC  D  B  E    | 200,000

    == tightest ==

    Lineage  creatures  share  mean size  founded by birth
    A               21    46%       27.0                43
    B               14    30%       28.6                42
    C               10    22%       27.9                16
    D                1     2%       28.0                40

    Creatures  size  genome
            4    27  11213079980000d652f041000000ce12e4a0a4b800c8426000ca10
            2    28  11213079980800d652f041000000000012e4a0a4b800c84260090010
            2    28  11213079980000d652f041000000004b12e4a0a4b800c84260090010
            2    27  112130799800d652f04100000017ce12e4a0a4ba00c84260800010
            2    27  11213079980100d652f041000000ce12e4a0a4b800c8426000ca10

    |   ..................D.......B.....B ..............A..          | 20,000
    |    .D.... .CD....B.....D.  .......B.D.............AB.BB...     | 40,000
    |     D  CCC...CBDCA... .D.B ....A. B.D...DD.....B..AB. ....D    | 60,000
    |     D.BCC....BBDCA...DBA.BC.A.AD..AAB..BB . CA.B. A...B..DD..  | 80,000
    |      .BCA.AA BC. .B..B B.B.AA.BD.AABC..BBDAAB B..B..B B..D..B  | 100,000
    |        CCBAA.ACCABB. BABAB. A.BDC ABCBACCDDACAA.. ..B CBBBCBBBB| 120,000
    |.        CAA . BCABC..AAAAADAC.BDCDAADAAB.ADAACAC CA.  CC BCDCBB| 140,000
    |.BA       AAA.DABA C CAAAAAC B.AC.DAAD AB.ACAA.BCCCA.CDDC BABCB | 160,000
    | BB       ABA.DABACBBCAAABACBBCAC. A CD AABC A.BCCC DCDDC BCCCBA| 180,000
    |AABBC      BBBBAABAB  AAABA BCC  ABAB D AABA BAAAACA ACBBBCBCCCA| 200,000

    A map has a row for each census, and shows who holds evenly spaced bytes of the soup:
    a letter or + is a lineage that survives, a dot is one that will die out, and a blank is free.

    """

  expect_output("--seed 3 --size 3000 --instructions 200000 --mutation 30", expected)
}

test "a policy has the same history alone as beside the others" with scenarios {
  with_tool(() => {
    expect cells(small, "At the end") == ["nearest", "lowest", "tightest"]
    all = cells(small, "History")
    expect cells("{small} --policy lowest", "History") == [all[1]]
    expect cells("{small} --policy tightest --policy nearest", "History") == [all[0], all[2]]
    expect run_command(small) == run_command(small)
  })
}

test "a run in which nothing happens still has a report" with scenarios {
  arguments = each("--instructions 0", "--ancestor 00 --size 2 --instructions 99")
  with_tool(() => {
    expect cells(arguments, "Creatures") == ["1", "1", "1"]
    expect cells(arguments, "Mean bytes from parent") == ["-", "-", "-"]
  })
}
