// The command with a reach of nothing, or a long one.
import server/scenarios
import ./main { expect_output }

test "with a reach of 0, the ancestor finds no mark and never breeds" with scenarios {
  expected = """
    seed,policy,census,instructions,creatures,genome_bytes,distinct_genomes,lineages_founded,lineages_surviving,next_to_kin,births,deaths,borrowed,occupied_bytes,free_bytes,free_blocks,history
    1,lowest,1,500,1,28,1,1,1,0,0,0,0,28,472,1,0000000000000000
    1,lowest,2,1000,1,28,1,1,1,0,0,0,0,28,472,1,0000000000000000
    1,lowest,3,1500,1,28,1,1,1,0,0,0,0,28,472,1,0000000000000000
    1,lowest,4,2000,1,28,1,1,1,0,0,0,0,28,472,1,0000000000000000
    1,lowest,5,2500,1,28,1,1,1,0,0,0,0,28,472,1,0000000000000000
    1,lowest,6,3000,1,28,1,1,1,0,0,0,0,28,472,1,0000000000000000
    1,lowest,7,3500,1,28,1,1,1,0,0,0,0,28,472,1,0000000000000000
    1,lowest,8,4000,1,28,1,1,1,0,0,0,0,28,472,1,0000000000000000
    1,lowest,9,4500,1,28,1,1,1,0,0,0,0,28,472,1,0000000000000000
    1,lowest,10,5000,1,28,1,1,1,0,0,0,0,28,472,1,0000000000000000

    """

  expect_output("--size 500 --instructions 5000 --reach 0 --policy lowest --csv", expected)
}

test "a call finds a mark that's just within a long reach, and not one just beyond it"
    with scenarios {
  expected = """
    seed,policy,census,instructions,creatures,genome_bytes,distinct_genomes,lineages_founded,lineages_surviving,next_to_kin,births,deaths,borrowed,occupied_bytes,free_bytes,free_blocks,history
    1,nearest,1,400,4,10,4,4,4,0,0,0,2,10,19990,4,0000000000000000
    1,nearest,2,800,4,10,4,4,4,0,0,0,2,10,19990,4,0000000000000000
    1,nearest,3,1200,4,10,4,4,4,0,0,0,2,10,19990,4,0000000000000000
    1,nearest,4,1600,4,10,4,4,4,0,0,0,2,10,19990,4,0000000000000000
    1,nearest,5,2000,4,10,4,4,4,0,0,0,2,10,19990,4,0000000000000000
    1,nearest,6,2400,4,10,4,4,4,0,0,0,2,10,19990,4,0000000000000000
    1,nearest,7,2800,4,10,4,4,4,0,0,0,2,10,19990,4,0000000000000000
    1,nearest,8,3200,4,10,4,4,4,0,0,0,2,10,19990,4,0000000000000000
    1,nearest,9,3600,4,10,4,4,4,0,0,0,2,10,19990,4,0000000000000000
    1,nearest,10,4000,4,10,4,4,4,0,0,0,2,10,19990,4,0000000000000000

    """

  creatures = "--ancestor 5560 --plant 4097:15a060 --plant 5902:16a060 --plant 10000:5660"
  options = "--size 20000 --instructions 4000 --policy nearest --csv --reach 4097"
  expect_output("{options} {creatures}", expected)
}

test "a search finds a mark on the far side of the soup" with scenarios {
  expected = """
    seed,policy,census,instructions,creatures,genome_bytes,distinct_genomes,lineages_founded,lineages_surviving,next_to_kin,births,deaths,borrowed,occupied_bytes,free_bytes,free_blocks,history
    1,nearest,1,50000,130,3821,69,130,130,0,127,0,5328,7443,12557,3,cada322026db2b21
    1,nearest,2,100000,221,6626,119,221,221,0,218,0,10989,12028,7972,3,e00086126e672513
    1,nearest,3,150000,284,8351,163,326,257,0,352,71,18490,15992,4008,26,9d8d8de9cd19e9a5
    1,nearest,4,200000,289,8345,177,326,200,0,512,226,25752,15986,4014,55,d9347b8068509b3c
    1,nearest,5,250000,323,9272,201,326,166,1,665,345,33258,15951,4049,86,7d7449d1a16cbd74
    1,nearest,6,300000,313,8809,189,326,135,10,729,419,40564,15951,4049,93,d279ddd51f206736
    1,nearest,7,350000,311,8689,195,326,116,10,864,556,49028,15995,4005,120,868fcbdfcbf904eb
    1,nearest,8,400000,298,8502,204,326,97,15,1026,731,58348,15917,4083,123,415234615186295b
    1,nearest,9,450000,338,9556,234,326,90,26,1167,832,67863,15963,4037,141,d85139c513e17444
    1,nearest,10,500000,327,9185,222,326,80,35,1227,903,76142,15947,4053,158,2a389052785d5ff3
    1,lowest,1,50000,120,3645,73,120,120,0,117,0,7078,6868,13132,3,abb6c8fa0a400545
    1,lowest,2,100000,203,6281,120,203,203,0,200,0,12363,12086,7914,3,8aa3984af7988411
    1,lowest,3,150000,281,8445,164,293,266,1,306,28,18105,15992,4008,13,cf462ac64f69580b
    1,lowest,4,200000,291,8434,182,293,203,0,454,166,24228,15967,4033,51,eacb3922a6a46c9e
    1,lowest,5,250000,299,8674,184,293,149,1,596,300,31003,15960,4040,75,caf0edf7c31654d3
    1,lowest,6,300000,334,9470,203,293,116,1,734,403,39126,15992,4008,90,cbece9df09e1c1c2
    1,lowest,7,350000,302,8428,187,293,108,1,792,493,48765,15963,4037,109,02657d251a355e0b
    1,lowest,8,400000,320,8631,198,293,91,4,951,634,59674,15896,4104,124,11459da79f50bb99
    1,lowest,9,450000,361,9606,238,293,84,4,1127,769,72008,15946,4054,135,8432c01bd443943b
    1,lowest,10,500000,351,9398,238,293,75,3,1185,837,83550,15974,4026,139,e6f598cad71ce5a4
    1,tightest,1,50000,120,3645,73,120,120,0,117,0,7078,6868,13132,3,72cf8006c0a40adb
    1,tightest,2,100000,204,6279,119,204,204,0,201,0,12436,12198,7802,3,e981501986143566
    1,tightest,3,150000,283,8371,168,292,264,1,308,28,19322,15940,4060,15,2cf05a9debb208c5
    1,tightest,4,200000,289,8201,177,292,200,0,456,170,27532,15994,4006,32,ab089bd904dde729
    1,tightest,5,250000,298,8473,185,292,146,1,609,314,37651,15935,4065,72,359902a7ae6cf224
    1,tightest,6,300000,334,9239,208,292,128,3,724,393,48204,15953,4047,72,d961eea08624ee15
    1,tightest,7,350000,307,8411,202,292,107,7,805,501,59763,15953,4047,90,4c7213c21ca393af
    1,tightest,8,400000,325,8925,229,292,96,3,958,636,72367,15964,4036,113,cb810d1bc354cf0b
    1,tightest,9,450000,362,9751,244,292,86,7,1111,752,86509,15945,4055,125,98c33fde1b6ed86d
    1,tightest,10,500000,348,9293,234,292,79,3,1160,815,100127,15980,4020,124,08fb043bb22142a0

    """

  plants = "--plant 9000:1f --plant 15000:5f3f2f60"
  expect_output(
    "--size 20000 --reach 20000 --instructions 500000 --mutation 40 {plants} --csv",
    expected,
  )
}

test "a search for a mark that's nowhere does nothing, however long its reach" with scenarios {
  expected = """
    seed,policy,census,instructions,creatures,genome_bytes,distinct_genomes,lineages_founded,lineages_surviving,next_to_kin,births,deaths,borrowed,occupied_bytes,free_bytes,free_blocks,history
    1,nearest,1,200000,1,13,1,1,1,0,0,0,0,13,131059,1,0000000000000000
    1,nearest,2,400000,1,13,1,1,1,0,0,0,0,13,131059,1,0000000000000000
    1,nearest,3,600000,1,13,1,1,1,0,0,0,0,13,131059,1,0000000000000000
    1,nearest,4,800000,1,13,1,1,1,0,0,0,0,13,131059,1,0000000000000000
    1,nearest,5,1000000,1,13,1,1,1,0,0,0,0,13,131059,1,0000000000000000
    1,nearest,6,1200000,1,13,1,1,1,0,0,0,0,13,131059,1,0000000000000000
    1,nearest,7,1400000,1,13,1,1,1,0,0,0,0,13,131059,1,0000000000000000
    1,nearest,8,1600000,1,13,1,1,1,0,0,0,0,13,131059,1,0000000000000000
    1,nearest,9,1800000,1,13,1,1,1,0,0,0,0,13,131059,1,0000000000000000
    1,nearest,10,2000000,1,13,1,1,1,0,0,0,0,13,131059,1,0000000000000000

    """

  caller = "--ancestor 50505050505050505050505060"
  expect_output("--reach 131072 {caller} --instructions 2000000 --policy nearest --csv", expected)
}
