// Why no part of the report is lost when the parts are joined.
part of report

proof fn joined_has_each(parts: [Text]) {
  claim every each in parts { parts.join("\n").contains(each) }
  decreases parts.size

  if parts.size > 1 { joined_has_each(parts[..parts.size - 1]) }
}
