import ./state { state_with }

fn family_in(ties: Str, id: Str) -> Text {
  living_family_of(state_with(ties), id).sorted().join(" ")
}

test "living family are reached up, down and across, but only through those in memory" {
  ties = "Eve>ROSE ROSE>Ben Ben>Cy Ben=Lee ROSE+TOM TOM=Gus Gus>ZED ZED>Di ROSE=SID SID>TOM SID>Ben"
  expect family_in(ties, each("ROSE", "TOM", "SID")) == "Ben Eve Gus"
  expect family_in(ties, "ZED") == "Di Gus"
  expect family_in(ties, each("Ben", "nobody")) == ""
}

test "a former partnership reaches nobody" {
  expect family_in("ROSE/Gus ROSE/SID SID>Ben", "ROSE") == ""
}
