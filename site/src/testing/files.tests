// Small years as the rows of a CSV file, which several files' tests open.
pub const header = "kind,name,room,arrival,nights,source,chose_room\n"

// This strands 380 euros, on 14 and 15 July.
pub const pair_file = """
  stay,Ada,hayloft,2026-07-10,4,phone,yes
  stay,Ben,hayloft,2026-07-16,4,agency,yes
  """

// This has the same gap, but Ada didn't choose her room, so moving her closes it.
pub const gap_file = """
  stay,Ada,hayloft,2026-07-10,4,phone,no
  stay,Ben,hayloft,2026-07-16,4,phone,yes
  """

pub const roof_file = """
  closed,Roof,belfry,2026-07-01,31,,
  stay,Ada,hayloft,2026-07-02,4,phone,yes
  stay,Ben,hayloft,2026-07-17,4,phone,yes
  refused,Cy,loft,2026-07-07,7,phone,
  refused,Di,loft,2026-07-06,4,website,
  refused,Eve,loft,2026-07-10,4,agency,
  refused,Flo,loft,2026-07-14,3,phone,
  """

// This is the README's example. It strands 410 euros, on 10 and 11 July, and moving Ben to Belfry
// makes space for Di.
pub const week_file = """
  stay,Ada,hayloft,2026-07-06,4,phone,yes
  stay,Ben,hayloft,2026-07-12,4,agency,no
  stay,Cy,belfry,2026-07-08,4,phone,yes
  refused,Di,loft,2026-07-10,7,website,
  """
