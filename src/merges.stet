// The two walks through merges: onward to a load's last bin, and back to all that went into a bin.
// Each step looks up its bins by index (`database.plan_by_index`).
import sql { Row }
import ./access

pub data Link is Row { id: Int, merged_into: Int? }

// `group_id` is the bin that the walk back began from.
pub data Source is Row { id: Int, merged_into: Int?, group_id: Int }

pub fn links_of(bin_ids: [Int]) -> sql.Rows<Link> {
  "select id, merged_into from {access.bins()} where id = any({bin_ids})"
}

// The last bin of each load that one of these bins is part of.
pub fn last_bins_of(bin_ids: [Int]) -> sql.Rows<Link> {
  """
    with recursive onward as (
      select id, merged_into from {links_of(bin_ids)} as bin
      union
      select next.* from onward, lateral (
        select id, merged_into from {access.bins()} where id = onward.merged_into offset 0) as next)
    select id, merged_into from onward where merged_into is null
    """
}

// These bins, and all that were merged into them at any depth.
pub fn with_sources(groups: sql.Rows<Link>) -> sql.Rows<Source> {
  """
    with recursive source as (
      select id, merged_into, id as group_id from {groups} as bin
      union all
      select merged.*, group_id from source, lateral (
        select id, merged_into from {access.bins()} where merged_into = source.id offset 0) as merged)
    select id, merged_into, group_id from source
    """
}
