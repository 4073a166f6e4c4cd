// The lines of a manifest: one for each section, followed by one for each of its parts.
import codec
import ./export { ExportId, PartNumber, Section }
import ./state { State }

pub fn section_line(name: Str, section: Section) -> Text {
  counts = "records={section.record_count()} parts={section.parts}"
  "{name} time={section.fixed_at} {counts}{section.line_suffix()}"
}

// Both numbers are included.
pub fn part_lines(
  state: State,
  owner: Str,
  id: ExportId,
  first: PartNumber,
  last: PartNumber,
) -> List<Text> {
  var lines = List<Text>()
  for number in first..=last {
    part = state.part(owner, id, number)
    contents = part.contents
    counts = "added={contents.added} edited={contents.edited} deleted={contents.deleted}"
    lines.push("part {number} bytes={contents.size} {counts} checksum={codec.hex(part.checksum)}")
  }

  lines
}
