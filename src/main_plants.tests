// The command with `--plant`.
import server/scenarios { run_command }
import ./fixtures { ancestor_hex, host_hex, parasite_hex }
import ./main { cells, expect_output, with_tool }

fn expect_plant_refused(arguments: Str, reason: Str) {
  with_tool(() => {
    result = run_command(arguments)
    expect result.exit_code == 2 and result.stdout == ""
    expect result.stderr.contains("--plant {reason}")
  })
}

test "a plant of the wrong form is refused" with scenarios {
  arguments = each(
    "--size 1000 --plant 1500:{parasite_hex}",
    "--plant 1000:60 --size 1000",
    "--plant 60:112",
    "--plant {parasite_hex}",
    "--plant 60:11 --plant -70:11",
  )

  expect_plant_refused("{arguments} {each("", "--csv", "--seeds 2", "--list")}", "needs")
}

test "a plant that would share a byte is refused" with scenarios {
  (plants, address) = each(
    ("--plant 0:60", 0),
    ("--plant 27:60", 27),
    ("--plant 99:6060", 99),
    ("--plant 50:6060 --plant 51:60", 51),
    ("--plant 51:60 --plant 70:60 --plant 50:6060", 50),
  )

  expect_plant_refused("--size 100 {plants} {each("", "--csv")}", "at {address} would overlap")
}

test "plants may touch each other and both ends of the ancestor, up to 80% full" with scenarios {
  full = "--size 10 --instructions 999 --ancestor 6060 --plant 9:60 --plant 2:606060 --plant 5:6060"
  with_tool(() => { expect cells(full, "Occupied bytes") == ["8", "8", "8"] })
  expect_plant_refused("{full} --plant 7:60", "adds too much")
}

test "each plant founds a lineage, and planting isn't a birth" with scenarios {
  expected = """
    Seed 1, 0 instructions, 2,000 bytes of soup, mutation 1 in 200, reach 100
    Ancestor of size 28: 11213079980000d652f041000000000012e4a0a4b800c84260000010
    Planted at 1500, of size 28: 11213079980000d652f041000000000012e4a0a4b800c84260000010
    Planted at 1000, of size 18: 1121307998d652f04112e4a0a4b8c8426010
    Planted at 28, of size 1: 60

    At the end                        nearest
    Creatures                               4
    Mean genome size                     18.8
    Distinct genomes                        3
    Mean generation                       0.0
    Lineages founded                        4
    Lineages surviving                      4
    Living next to kin                     0%
      if they were shuffled                0%
    Births                                  0
    Deaths                                  0
    Mean bytes from parent                  -
    Borrowed instructions                   -
    Occupied bytes                         75
    Free bytes                          1,925
    Free blocks                             3
    History                  0000000000000000

                                     nearest
    Instructions    size  lineages  borrowed
    0               18.8         4         -
    0               18.8         4         -
    0               18.8         4         -
    0               18.8         4         -
    0               18.8         4         -
    0               18.8         4         -
    0               18.8         4         -
    0               18.8         4         -
    0               18.8         4         -
    0               18.8         4         -

    Genome size  nearest
    1                25%  #####
    18               25%  #####
    28               50%  ##########
    other             0%

    == nearest ==

    Lineage  creatures  share  mean size  founded by birth
    A                1    25%       28.0                 0
    B                1    25%       28.0                 0
    C                1    25%       18.0                 0
    D                1    25%        1.0                 0

    Creatures  size  genome
            2    28  11213079980000d652f041000000000012e4a0a4b800c84260000010
            1    18  1121307998d652f04112e4a0a4b8c8426010
            1     1  60

    |A                               C               B               | 0
    |A                               C               B               | 0
    |A                               C               B               | 0
    |A                               C               B               | 0
    |A                               C               B               | 0
    |A                               C               B               | 0
    |A                               C               B               | 0
    |A                               C               B               | 0
    |A                               C               B               | 0
    |A                               C               B               | 0

    A map has a row for each census, and shows who holds evenly spaced bytes of the soup:
    a letter or + is a lineage that survives, a dot is one that will die out, and a blank is free.

    """

  creatures = "--plant 1500:{ancestor_hex} --plant 1000:{host_hex} --plant 28:60"
  expect_output("--size 2000 --instructions 0 --policy nearest {creatures}", expected)
}

test "plants take turns and die in the order given, whatever their addresses" with scenarios {
  expected = """
    seed,policy,census,instructions,creatures,genome_bytes,distinct_genomes,lineages_founded,lineages_surviving,next_to_kin,births,deaths,borrowed,occupied_bytes,free_bytes,free_blocks,history
    1,lowest,1,120,4,74,3,4,4,0,0,0,17,148,152,4,0000000000000000
    1,lowest,2,240,4,74,3,4,4,0,0,0,41,148,152,4,0000000000000000
    1,lowest,3,360,4,74,3,4,4,0,0,0,65,148,152,4,0000000000000000
    1,lowest,4,480,7,120,3,7,7,0,3,0,98,158,142,4,083e9a28cacfbf77
    1,lowest,5,600,7,120,3,7,7,0,3,0,139,204,96,4,083e9a28cacfbf77
    1,lowest,6,720,7,120,3,7,7,0,3,0,163,240,60,4,083e9a28cacfbf77
    1,lowest,7,840,7,120,3,7,7,0,3,0,209,240,60,4,083e9a28cacfbf77
    1,lowest,8,960,7,112,3,8,7,0,4,1,243,214,86,6,9f4fb6609d8687a5
    1,lowest,9,1080,7,122,3,8,6,1,5,2,267,206,94,5,973de017f0f8afa3
    1,lowest,10,1200,7,122,3,8,6,1,5,2,308,216,84,5,973de017f0f8afa3

    """

  creatures = "--ancestor {host_hex} --plant 200:{host_hex} --plant 100:{ancestor_hex} --plant 60:{parasite_hex} --csv"
  expect_output("--size 300 --instructions 1200 --mutation 0 --policy lowest {creatures}", expected)
}

test "plants may be smaller than any child" with scenarios {
  expected = """
    seed,policy,census,instructions,creatures,genome_bytes,distinct_genomes,lineages_founded,lineages_surviving,next_to_kin,births,deaths,borrowed,occupied_bytes,free_bytes,free_blocks,history
    1,tightest,1,2000,10,130,6,10,10,0,6,0,574,166,334,3,e0fce669b12d2b45
    1,tightest,2,4000,12,199,5,15,12,0,11,3,843,379,121,3,a72e3df3f5607129
    1,tightest,3,6000,15,270,8,15,8,1,24,13,1171,376,124,1,cacbbdca306b0858
    1,tightest,4,8000,13,218,6,15,5,4,35,26,1484,388,112,5,387af4589d0b9c52
    1,tightest,5,10000,12,200,6,15,4,0,44,36,1754,390,110,4,794ce49cc9790925
    1,tightest,6,12000,11,198,3,15,3,3,52,45,2000,396,104,5,c60d6af85ee20440
    1,tightest,7,14000,17,306,8,15,3,5,69,56,2072,396,104,5,6f840b34731330c4
    1,tightest,8,16000,15,288,12,15,3,6,77,66,2224,396,104,5,711411d4395e46e9
    1,tightest,9,18000,13,234,9,15,3,7,83,74,2802,375,125,6,89c8a93377825254
    1,tightest,10,20000,13,233,8,15,3,1,89,80,3291,391,109,6,d2be64a9ea8250e5

    """

  creatures = "--ancestor 00 --plant 3:a0b0 --plant 400:{host_hex} --plant 1:60 --csv"
  expect_output(
    "--size 500 --instructions 20000 --mutation 40 --policy tightest {creatures}",
    expected,
  )
}

test "plants that fill the soup to 80% breed and die" with scenarios {
  expected = """
    seed,policy,census,instructions,creatures,genome_bytes,distinct_genomes,lineages_founded,lineages_surviving,next_to_kin,births,deaths,borrowed,occupied_bytes,free_bytes,free_blocks,history
    1,nearest,1,2000,4,72,1,5,2,2,12,13,0,144,56,4,c3502f44a5eda867
    1,nearest,2,4000,6,108,1,5,2,2,26,25,0,144,56,3,94c49b176417a0be
    1,nearest,3,6000,4,72,1,5,2,0,40,41,0,144,56,2,6e5b89ba49ad578f
    1,nearest,4,8000,6,108,1,5,2,2,56,55,0,144,56,3,42ac5610158e36c7
    1,nearest,5,10000,4,72,1,5,2,0,68,69,0,144,56,2,2bd365a6a9a75f53
    1,nearest,6,12000,4,72,1,5,2,0,84,85,0,144,56,3,5c816bcbbcd3f92e
    1,nearest,7,14000,7,126,1,5,2,3,99,97,0,144,56,3,438bc095d14058dd
    1,nearest,8,16000,4,72,1,5,2,0,112,113,0,144,56,2,02ea17aed90ddfd4
    1,nearest,9,18000,5,90,1,5,2,1,128,128,0,144,56,2,7b0b3de97ec8fee6
    1,nearest,10,20000,4,72,1,5,2,0,140,141,0,144,56,2,5dc107c93d87a5b3
    1,lowest,1,2000,4,72,1,5,2,0,12,13,0,144,56,1,038fe38ff7115975
    1,lowest,2,4000,6,108,1,5,2,0,26,25,0,144,56,1,de98f66762bf5ba0
    1,lowest,3,6000,4,72,1,5,2,0,40,41,0,144,56,1,2474c7658be8ddf7
    1,lowest,4,8000,6,108,1,5,2,2,56,55,0,144,56,1,527cef61e6150283
    1,lowest,5,10000,4,72,1,5,2,2,68,69,0,144,56,1,c24989d7f28ccc52
    1,lowest,6,12000,4,72,1,5,2,2,84,85,0,144,56,1,ccc2605c4ea42dd7
    1,lowest,7,14000,7,126,1,5,2,5,99,97,0,144,56,1,6df031334b669541
    1,lowest,8,16000,4,72,1,5,2,2,112,113,0,144,56,1,fc516851fe6c4b18
    1,lowest,9,18000,5,90,1,5,2,3,128,128,0,144,56,1,037ebc427dcdbf5e
    1,lowest,10,20000,4,72,1,5,2,0,140,141,0,144,56,1,5aac417efc4411ce
    1,tightest,1,2000,4,72,1,5,2,2,12,13,0,144,56,1,27486d5b96a6bfe1
    1,tightest,2,4000,6,108,1,5,2,2,26,25,0,144,56,1,8e6730cf56465c92
    1,tightest,3,6000,4,72,1,5,2,2,40,41,0,144,56,1,670bade8361e9da7
    1,tightest,4,8000,6,108,1,5,2,0,56,55,0,144,56,1,7310f533c874168b
    1,tightest,5,10000,4,72,1,5,2,0,68,69,0,144,56,1,1996d9a7d1cf6b86
    1,tightest,6,12000,4,72,1,5,2,2,84,85,0,144,56,1,7e82136d2800407f
    1,tightest,7,14000,7,126,1,5,2,3,99,97,0,144,56,1,85bd24fba2033e3d
    1,tightest,8,16000,4,72,1,5,2,2,112,113,0,144,56,1,47da65887002fcc0
    1,tightest,9,18000,5,90,1,5,2,1,128,128,0,144,56,1,18ef0734bf9586be
    1,tightest,10,20000,4,72,1,5,2,0,140,141,0,144,56,1,762d7c1dc37f0a06

    """

  hosts =
    "--ancestor {host_hex} --plant 182:{host_hex} --plant 150:{host_hex} --plant 25:{host_hex}"
  filler = "--plant 43:" + "60".repeat(88)
  expect_output("--size 200 --instructions 20000 --mutation 0 {hosts} {filler} --csv", expected)
}

test "hosts that are planted from dense to sparse breed and die" with scenarios {
  expected = """
    seed,policy,census,instructions,creatures,genome_bytes,distinct_genomes,lineages_founded,lineages_surviving,next_to_kin,births,deaths,borrowed,occupied_bytes,free_bytes,free_blocks,history
    1,lowest,1,40000,382,6876,71,382,382,0,281,0,632,9699,10301,95,1e52b97942c7d3aa
    1,lowest,2,80000,604,10864,130,517,493,0,527,24,2776,15985,4015,80,8f234a0f346d3f8d
    1,lowest,3,120000,445,7992,122,517,353,0,605,261,5139,15985,4015,74,18b6a7efcc64eb7d
    1,lowest,4,160000,454,8203,121,517,278,0,945,592,7768,15985,4015,86,1ee0035622cc4906
    1,lowest,5,200000,671,12149,176,517,275,0,1209,639,11269,15998,4002,83,c01d92750beb64bf
    1,lowest,6,240000,450,8134,122,517,235,1,1292,943,15459,15995,4005,92,57a307d51b67272d
    1,lowest,7,280000,493,8825,145,517,210,1,1649,1257,19756,15991,4009,95,4e04aa97dac6f4d3
    1,lowest,8,320000,590,10573,163,517,202,2,1821,1332,23185,15970,4030,101,e386669862237065
    1,lowest,9,360000,462,8278,140,517,184,4,1988,1627,26614,15982,4018,110,672165db2ea463b1
    1,lowest,10,400000,590,10592,179,517,173,5,2324,1835,30572,15986,4014,113,bc4778cceac5d188

    """

  plants =
    List.filled_by(100, at => "--plant {100 + at * (at + 1) / 2 + 18 * at}:{host_hex}").join(" ")
  options = "--size 20000 --instructions 400000 --mutation 60 --policy lowest --csv"
  expect_output("{options} --ancestor {host_hex} {plants}", expected)
}

test "a planted parasite outlasts the run only under tightest" with scenarios {
  expected = """
    Seed 1, 600,000 instructions, 4,000 bytes of soup, mutation off, reach 100
    Ancestor of size 18: 1121307998d652f04112e4a0a4b8c8426010
    Planted at 60, of size 10: 1121307998d652f04110

    At the end                        nearest            lowest          tightest
    Creatures                             143                88               179
    Mean genome size                     18.0              18.0              15.9
    Distinct genomes                        1                 1                 2
    Mean generation                      49.7              45.7              41.4
    Lineages founded                      130               140               140
    Lineages surviving                     88                32                34
    Living next to kin                    36%                7%               11%
      if they were shuffled                1%                6%                9%
    Births                              4,176             3,928             3,732
    Deaths                              4,035             3,842             3,555
    Mean bytes from parent                 86               968               974
    Borrowed instructions                  0%               16%               41%
    Occupied bytes                      3,186             3,168             3,194
    Free bytes                            814               832               806
    Free blocks                            32                23                44
    History                  531024d2b8771e72  2e58db9259ad9c41  92c2292259a25135

                                     nearest                      lowest                    tightest
    Instructions    size  lineages  borrowed    size  lineages  borrowed    size  lineages  borrowed
    60,000          18.0        88        3%    14.6        58       52%    14.5        57       52%
    120,000         18.0        88        0%    14.5        43       43%    15.0        42       43%
    180,000         18.0        88        0%    16.2        36       35%    13.4        39       43%
    240,000         18.0        88        0%    16.8        35       14%    13.6        38       43%
    300,000         18.0        88        0%    17.5        34       10%    14.4        38       43%
    360,000         18.0        88        0%    18.0        32        3%    15.0        36       43%
    420,000         18.0        88        0%    18.0        32        0%    15.1        35       41%
    480,000         18.0        88        0%    18.0        32        0%    15.0        35       37%
    540,000         18.0        88        0%    18.0        32        0%    15.7        35       31%
    600,000         18.0        88        0%    18.0        32        0%    15.9        34       31%

    Genome size  nearest                        lowest                        tightest
    10                0%                            0%                             26%  #####
    18              100%  ####################    100%  ####################       74%  ###############
    other             0%                            0%                              0%

    == nearest ==

    Lineage  creatures  share  mean size  founded by birth
    A                2     1%       18.0                74
    B                2     1%       18.0                75
    C                2     1%       18.0                76
    D                2     1%       18.0                77
    E                2     1%       18.0                78

    Creatures  size  genome
          143    18  1121307998d652f04112e4a0a4b8c8426010

    |  ++F+++R+++++ V+IY+B+++++Q    +++++++++++++W   DEOKKSLT++ +P++ | 60,000
    | F+++Z++++ +VA+++++J++ +++Q++++++++ + ++++ ++ ++ + E  LM+P++++  | 120,000
    |+   +++Y++++NB+++++J+++ +++ +Q+++  ++ + +++ ++ XU+DETOLM+P+++  F| 180,000
    |+ +YZ++RI+++ B++++ +J +   ++++ ++++++  + +++ W XU+HTTKLOC++++ +F| 240,000
    | ++ Y  +RRV++A+N+++ +++J+++++Q  +++  ++ +++++W+X++ HDEKMC++P+++F| 300,000
    |S ++ZYR+I  ++ + + + + ++ +++++Q++++++++++++++++++U+T+DGK  +P++S+| 360,000
    |+ ++Z ++R+ ++VA+N  +  +++J++  ++++++   ++ + + W+X++ HDGKLCOP++SF| 420,000
    |+  + +++ I B+V+++ ++ + +++   ++++Q+++  +++++++++X++   DGMCM++P+F| 480,000
    |++ ++Y+ +RI+B+V++++ +++ +++ +++ ++++++ ++++  ++++X++  DEHL+++++F| 540,000
    |PSO +ZY  IR++  A++  ++N   +J  ++  ++Q++++ ++++++++XUTKDDGH++ +FF| 600,000

    == lowest ==

    Lineage  creatures  share  mean size  founded by birth
    A               12    14%       18.0                93
    B               10    11%       18.0                92
    C                8     9%       18.0                90
    D                8     9%       18.0                91
    E                7     8%       18.0                89

    Creatures  size  genome
           88    18  1121307998d652f04112e4a0a4b8c8426010

    |+LA+N+COT+R.I  ...E.IEJ.A.VDQ.+TEA. ...F.S  .DX. EH D KP        | 60,000
    |. C...E...D . ..C .+.I.+X +V  .F...LEHC....MACYDFRL+T   E       | 120,000
    |D+P.ACE. .AKCAAGXEAUB+QELBB.V.FE+G..E.IADSCE . HXDBBEEIA        | 180,000
    |HB+.EEGBB+CMEOAVGDCGE.DTAAB FDS+B +BABOB H GHCFAJJWGC+A         | 240,000
    |EXG.CEFDG MNEMBD FFFGD  AOFDMNF+PWTCKHEUEG+Y DAL  ABDYPG+       | 300,000
    |OMIKAEHCEDYXAARKDBDDIGUMGCAHJFHAEBADBBFQADD+UFC CBE GDL+        | 360,000
    |DIX GEBFBQ F+CBBXIACILU EAIDFBNCBEB BEDJWC TUEALPLFRBYJ         | 420,000
    |ACFFB AVIIBAAF+KFCMASDUDAMATAFC  AIEBAJ DWAEJB DEDYFEJL         | 480,000
    |VFACBCKGOKE+DEKAMDAGMAUAFLDEUBWDGX BHDJ +GWEFAYRGDETAD          | 540,000
    |GC+AKFAEXBHFMBAABHAKIIVMZAACU+YCBEBCNPGA EGAYLCFBFANDA          | 600,000

    == tightest ==

    Lineage  creatures  share  mean size  founded by birth
    A               45    25%       10.0               111
    B               14     8%       18.0                93
    C               12     7%       18.0                92
    D               10     6%       18.0                91
    E                8     4%       18.0                86

    Creatures  size  genome
          132    18  1121307998d652f04112e4a0a4b8c8426010
           47    10  1121307998d652f04110

    |  D++NIOS++.HHG...C..HRD .YI+.NSIB  ...H.OIMVIYHTDEU CF +J      | 60,000
    |      F.AJGY+Z..F..  TXW..JB WIR.AVC+A.CA.+ .+ D.G.BM+I.+.WI M  | 120,000
    |    +EJR.+GDG... ..GCII...  ICWU..+TNDC SCZ KA....+DK .EHMO.XG  | 180,000
    |     JAEGW+.+WONF.B .. MG.AQXIAW.L+XCJCW ++ .A..HA+.BJCHS .HBBE | 240,000
    |      . RAI CHCQE WA WAIHA+CCMWW.M+ HCFCOBEA GPRI J.MGUFDH. BKE | 300,000
    |+      .GD+KAE P.XABAWWGA DG+AAWMA+. A+++AKCGGORAY  GC L+  WBY.S| 360,000
    |MC      YI+ .IW+WEHHW WW.WXWCWQ+AB +DBWWCVBWDBAWBBW BWA +KFZJW.J| 420,000
    |HGIHU      DCWJMWGQC+DGYWAXNLGLAWBA.WW CCB+.+ACVGI.H.LWKWWTM++ A| 480,000
    |ENHD       G..RJWOZGDPGUMACBAWSKHGEA.AICCGJ+AFHYWSZX   BCBBBIC..| 540,000
    |AC  +       +CHAFDDFABBBA YIVABACAB FV CBADAAGFB+B+NFAGMEABJLJAA| 600,000

    A map has a row for each census, and shows who holds evenly spaced bytes of the soup:
    a letter or + is a lineage that survives, a dot is one that will die out, and a blank is free.

    """

  creatures = "--ancestor {host_hex} --plant 60:{parasite_hex}"
  expect_output("--size 4000 --instructions 600000 --mutation 0 {creatures}", expected)
}
