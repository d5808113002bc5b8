// Delivery routes were planned again overnight. Drivers should keep as many of their parcels as
// they can.
import regroup { Group, Labeling, Pin, Share }

const spare_drivers: List<Text> = ["Dev", "Eli"]

fn listed(shares: [Share<Text>]) -> Text {
  shares.map(share => "{share.label} ({share.weight})").join(" and ")
}

fn main() {
  parcels = Map<Text, Int>.of_pairs([
    ("Ash St", 9),
    ("Bay Rd", 7),
    ("Cove Ln", 2),
    ("Dock St", 8),
    ("Elm Ave", 6),
    ("Fen Way", 3),
    ("Glen Rd", 4),
  ])

  yesterday = Labeling<Text, Text>.new([
    Group { label: "Ann", members: ["Ash St", "Bay Rd", "Cove Ln"] },
    Group { label: "Bo", members: ["Dock St", "Elm Ave"] },
    Group { label: "Cy", members: ["Fen Way"] },
  ])

  today = yesterday.regroup(
    [["Dock St", "Elm Ave", "Fen Way"], ["Cove Ln", "Glen Rd"], ["Ash St", "Bay Rd"]],
    weight_of: street => parcels[street],
    fresh_label: n => spare_drivers.get(n),
    pins: [Pin { label: "Eli", group: 1 }],  // Eli has the only van that can get up Glen Rd.
  )

  for route in today.labeling.groups() {
    Console.print("{route.label}: {route.members.join(", ")}")
  }

  Console.print("{today.kept_weight} parcels stay with their driver")
  for move in today.moves {
    Console.print("{move.member} moves from {move.from} to {move.to}")
  }

  for split in today.history.splits {
    Console.print("{split.label}'s route split into {listed(split.into)}")
  }

  for merge in today.history.merges {
    Console.print("{merge.label}'s route merged {listed(merge.from)}")
  }

  for driver in today.history.retired { Console.print("{driver} retires") }
}
