import ./census { Genome, Lineage }
import ./fixtures { seeded, squeezed }

// A made-up run, whose numbers all differ so that one in the wrong row shows.
fn sample_run() -> Run {
  censuses = List.filled_by(experiment.census_count, at => Census {
    totals: Totals {
      executed: 1000 * (at + 1),
      borrowed: 10 * (at + 1) * (at + 1),
      births: 1299,
      deaths: 1100,
      founders: 150,
      placements: 4,
      placement_distance: 50,
      history: 0xabc,
    },
    creatures: 200,
    generations: 1500,
    creatures_by_size: Map.of_pairs([(20, 49), (10, 148), (9, 1), (11, 2)]),
    lineages: [
      Lineage { founder: 7, creatures: 150, bytes: 1500 },
      Lineage { founder: 3, creatures: 50, bytes: 991 },
    ],
    distinct_genomes: 17,
    commonest_genomes: [Genome { bytes: [0x11, 0x0f], creatures: 120 }],
    next_to_kin: 180,
    occupied_bytes: 3000,
    free_bytes: 1001,
    free_blocks: 33,
    map: [3, none, 7, 4],
  })

  Run { policy: :lowest, censuses }
}

test "the heading has all that's needed to repeat a run" {
  (mutation, words) = each((0, "off"), (2000, "1 in 2,000"))
  settings = seeded([0x11, 0x0f], 4000, mutation, seed: 7, reach: 9)
  expect heading(settings, 1500).lines() == [
    "Seed 7, 1,500 instructions, 4,000 bytes of soup, mutation {words}, reach 9",
    "Ancestor of size 2: 110f",
  ]
}

test "the summary has each number in its row" {
  expect squeezed(summary([sample_run()])) == [
    "At the end lowest",
    "Creatures 200",
    "Mean genome size 12.5",
    "Distinct genomes 17",
    "Mean generation 7.5",
    "Lineages founded 150",
    "Lineages surviving 2",
    "Living next to kin 90%",
    "if they were shuffled 62%",
    "Births 1,299",
    "Deaths 1,100",
    "Mean bytes from parent 13",
    "Borrowed instructions 10%",
    "Occupied bytes 3,000",
    "Free bytes 1,001",
    "Free blocks 33",
    "History 0000000000000abc",
  ]
}

test mean {
  1, 3    => "0.3"
  2, 3    => "0.7"
  28, 1   => "28.0"

  // A half goes up, whether or not a float can hold it.
  1, 4    => "0.3"
  19, 20  => "1.0"
  21, 20  => "1.1"
  319, 20 => "16.0"
}

test "the mean distance is rounded to the nearest byte" {
  (total, shown) = each((9, "0"), (10, "1"), (19, "1"), (585_719, "29,286"))
  var census = copy sample_run().last()
  census.totals = Totals { placements: 20, placement_distance: total }
  expect mean_distance(census) == shown
}

test "the timeline gives the borrowing in each period" {
  lines = squeezed(timeline([sample_run()]))
  expect lines.size == 12 and lines[2] == "1,000 12.5 2 1%" and lines[11] == "10,000 12.5 2 19%"
}

test "rare sizes share a row" {
  expect squeezed(sizes([sample_run()]))
    == ["Genome size lowest", "10 74% ###############", "11 1%", "20 25% #####", "other 1%"]
}

test "the map letters the lineages as their table does" {
  run = sample_run()
  expect squeezed(lineages(run.last()))[1..] == ["A 150 75% 10.0 7", "B 50 25% 19.8 3"]
  expect squeezed(genomes(run.last()))[1..] == ["120 2 110f"]
  expect map(run).lines()[0] == "|B A.| 1,000"
}

test "planted founders show birth 0, and later ones count from 1" {
  var census = copy sample_run().last()
  census.totals.planted = 2
  census.lineages = List.filled_by(5, founder => Lineage { founder, creatures: 1 })
  expect squeezed(lineages(census))[1..].map(line => "{line.last_bytes(2)}")
    == [" 0", " 0", " 0", " 1", " 2"]
}

test "survivors past the 26th have no letter" {
  var run = sample_run()
  run.censuses[9].lineages = List.filled_by(27, founder => Lineage { founder })
  run.censuses[9].map = [0, 25, 26, 27]
  expect map(run).lines()[9] == "|AZ+.| 10,000"
}
