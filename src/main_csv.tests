// The command's table for other tools.
import server/scenarios
import ./allocator { Policy }
import ./fixtures { host_hex, parasite_hex }
import ./main { csv_rows, expect_output, with_tool }

test "--csv goes by seed, then policy, then census" with scenarios {
  expected = """
    seed,policy,census,instructions,creatures,genome_bytes,distinct_genomes,lineages_founded,lineages_surviving,next_to_kin,births,deaths,borrowed,occupied_bytes,free_bytes,free_blocks,history
    9,nearest,1,5000,15,441,12,15,15,0,14,0,943,821,679,1,14c1d250491a36f0
    9,nearest,2,10001,24,681,18,24,20,0,27,4,1989,1190,310,3,6b162397b3523dc0
    9,nearest,3,15001,26,697,23,24,15,1,41,16,2541,1157,343,8,233b28a460bf167d
    9,nearest,4,20002,27,738,22,24,11,3,56,30,3644,1167,333,12,462f3952ce0ab5b6
    9,nearest,5,25002,26,666,22,24,9,7,69,44,5247,1189,311,17,fac1294b554b995c
    9,nearest,6,30003,30,713,23,24,8,13,80,51,7043,1181,319,16,709b93ff901c300c
    9,nearest,7,35003,30,701,21,24,7,16,89,60,8913,1192,308,16,cbf7bed142c1856e
    9,nearest,8,40004,30,763,22,24,5,12,104,75,10314,1186,314,16,88fe5cddbf40552f
    9,nearest,9,45004,29,745,25,24,4,12,118,90,11483,1199,301,16,40096e3f3f17148e
    9,nearest,10,50005,29,781,21,24,4,17,131,103,12684,1170,330,13,ad00d1263b90c89c
    9,tightest,1,5000,16,468,12,16,16,0,15,0,927,842,658,1,6a40a891c3b364ef
    9,tightest,2,10001,25,675,16,24,20,0,30,6,1879,1175,325,3,dbfed7defbd16e33
    9,tightest,3,15001,28,740,22,24,16,1,44,17,2508,1154,346,6,d3268cc6374f456b
    9,tightest,4,20002,29,758,23,24,13,0,53,25,2983,1187,313,7,992c0ecc0b450686
    9,tightest,5,25002,28,730,23,24,8,4,63,36,3498,1162,338,12,a2ee308db4fbb829
    9,tightest,6,30003,28,730,26,24,7,3,72,45,4180,1158,342,12,f36d34f15c910842
    9,tightest,7,35003,29,762,24,24,5,5,84,56,4831,1150,350,12,4f872ce924ef6f90
    9,tightest,8,40004,28,737,22,24,5,5,92,65,5464,1152,348,12,b0518f03c6a839a7
    9,tightest,9,45004,27,717,17,24,5,5,105,79,5813,1166,334,14,9811d1a6288796b0
    9,tightest,10,50005,24,644,16,24,4,7,118,95,6370,1174,326,15,06baa76864ec4b56
    10,nearest,1,5000,13,364,6,13,13,0,12,0,4,644,856,1,4775ad99add6ba77
    10,nearest,2,10001,21,616,15,25,16,0,34,14,518,1173,327,6,9462a97d514dd385
    10,nearest,3,15001,22,610,17,25,15,1,43,22,1503,1167,333,9,0218fecfb5969e29
    10,nearest,4,20002,19,610,17,25,10,3,57,39,2482,1161,339,13,a4539d3de4eaa4ba
    10,nearest,5,25002,20,642,18,25,10,5,63,44,2938,1192,308,12,c00bee5ebdf73c7b
    10,nearest,6,30003,23,670,20,25,8,11,69,47,3410,1192,308,10,4f45ed6f6ec5e868
    10,nearest,7,35003,22,673,16,25,5,10,76,55,4114,1173,327,10,5098e7d40a5ae823
    10,nearest,8,40004,20,644,15,25,5,7,87,68,4498,1173,327,9,f5f4d3a5c9031e5a
    10,nearest,9,45004,22,644,19,25,4,10,99,78,4686,1188,312,12,e38c19a70eed7fbb
    10,nearest,10,50005,25,682,20,25,4,10,111,87,5548,1185,315,7,25938dd8319f1862
    10,tightest,1,5000,13,364,6,13,13,0,12,0,18,642,858,1,d6d55ff554df14f5
    10,tightest,2,10001,22,616,14,25,16,0,32,11,517,1172,328,1,930bcdc9d608ed87
    10,tightest,3,15001,23,640,16,25,14,0,44,22,1006,1160,340,5,32d5991d140461cf
    10,tightest,4,20002,20,607,17,25,11,1,57,38,1622,1183,317,8,95b886224b512b20
    10,tightest,5,25002,24,673,21,25,10,2,70,47,2466,1193,307,10,86142a485df28b4d
    10,tightest,6,30003,28,723,23,25,9,1,84,57,3166,1181,319,12,1e1bf79ad4ad2e32
    10,tightest,7,35003,30,752,22,25,7,4,94,65,4165,1194,306,14,81ece0f463f4b865
    10,tightest,8,40004,26,692,23,25,7,6,101,76,5288,1163,337,17,e5902effb1e25b69
    10,tightest,9,45004,27,708,25,25,7,7,108,82,6443,1174,326,18,c9a04e6ba5452b7e
    10,tightest,10,50005,27,765,24,25,6,9,115,89,7527,1194,306,18,fee874131ff0e14f

    """

  expect_output(
    "--seeds 2 --seed 9 --csv --size 1500 --instructions 50005 --mutation 30 --policy tightest --policy nearest",
    expected,
  )
}

test "--csv has ten censuses, even of fewer instructions" with scenarios {
  expected = """
    seed,policy,census,instructions,creatures,genome_bytes,distinct_genomes,lineages_founded,lineages_surviving,next_to_kin,births,deaths,borrowed,occupied_bytes,free_bytes,free_blocks,history
    1,lowest,1,0,1,28,1,1,1,0,0,0,0,28,7,1,0000000000000000
    1,lowest,2,1,1,28,1,1,1,0,0,0,0,28,7,1,0000000000000000
    1,lowest,3,2,1,28,1,1,1,0,0,0,0,28,7,1,0000000000000000
    1,lowest,4,2,1,28,1,1,1,0,0,0,0,28,7,1,0000000000000000
    1,lowest,5,3,1,28,1,1,1,0,0,0,0,28,7,1,0000000000000000
    1,lowest,6,4,1,28,1,1,1,0,0,0,0,28,7,1,0000000000000000
    1,lowest,7,4,1,28,1,1,1,0,0,0,0,28,7,1,0000000000000000
    1,lowest,8,5,1,28,1,1,1,0,0,0,0,28,7,1,0000000000000000
    1,lowest,9,6,1,28,1,1,1,0,0,0,0,28,7,1,0000000000000000
    1,lowest,10,7,1,28,1,1,1,0,0,0,0,28,7,1,0000000000000000

    """

  expect_output("--csv --size 35 --instructions 7 --policy lowest", expected)
}

test "a census's line has the figures of a run that ends there" with scenarios {
  options = "--size 900 --mutation 15 --seed {each(1..=3)} --policy {each(Policy.all).name}"
  with_tool(() => {
    rows = csv_rows("{options} --instructions 30007")
    expect rows.size == 10
    for row in rows {
      expect csv_rows("{options} --instructions {row[3]}")[9][3..] == row[3..]
    }
  })
}

test "each run in a study is the run that its seed and policy give alone" with scenarios {
  plants = each("", "--plant 300:{host_hex} --plant 60:{parasite_hex}")
  options = "--size 600 --instructions 6000 --mutation 10 {plants}"
  with_tool(() => {
    var alone = List<List<Text>>()
    for seed in 3..8 {
      for policy in Policy.all {
        alone += csv_rows("{options} --seed {seed} --policy {policy.name}")
      }
    }

    expect csv_rows("{options} --seed 3 --seeds 5") == alone
  })
}

test "a long ancestor gives way to short descendants" with scenarios {
  expected = """
    seed,policy,census,instructions,creatures,genome_bytes,distinct_genomes,lineages_founded,lineages_surviving,next_to_kin,births,deaths,borrowed,occupied_bytes,free_bytes,free_blocks,history
    1,tightest,1,40000,26,1806,17,31,18,0,68,43,1180,3193,807,6,4924660434880335
    1,tightest,2,80000,32,2218,23,31,9,2,131,100,1880,3195,805,8,a83e133c40ce3dd0
    1,tightest,3,120000,26,1704,21,31,6,8,194,169,3421,3193,807,17,315a772d628d15bb
    1,tightest,4,160000,89,1683,12,31,1,89,361,273,4210,3179,821,20,abbedbfa50ebebda
    1,tightest,5,200000,90,1677,18,31,1,90,570,481,7127,3184,816,20,672f1b9a4d045773
    1,tightest,6,240000,86,1634,14,31,1,86,754,669,9033,3190,810,26,b51429c544497720
    1,tightest,7,280000,88,1667,11,31,1,88,953,866,9892,3182,818,24,b84f678549b06831
    1,tightest,8,320000,92,1763,19,31,1,92,1161,1070,10704,3164,836,24,b84e12d5e695ff25
    1,tightest,9,360000,98,1878,27,31,1,98,1375,1278,11818,3163,837,24,f29543163b574170
    1,tightest,10,400000,110,2085,25,31,1,110,1603,1494,12539,3182,818,37,1dfe5b8c97c4ec1c

    """

  padded = host_hex.trim_suffix("10") + "00".repeat(52) + "10"
  options = "--size 4000 --instructions 400000 --mutation 150 --policy tightest --csv"
  expect_output("{options} --ancestor {padded}", expected)
}
