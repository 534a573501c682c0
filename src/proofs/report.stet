// Why no part of the report is lost when the parts are printed and joined.
part of report

proof fn joined_has_each(parts: [Text]) {
  claim every each in parts { parts.join("\n").contains(each) }
  decreases parts.size

  if parts.size > 1 { joined_has_each(parts[..parts.size - 1]) }
}

// The prover can't follow `as_printed`, so the build works this out.
const is_too_many_unchanged: Bool = note_line(too_many_layouts) == too_many_layouts + "\n"

pub proof fn too_many_is_printed_as_written() { claim is_too_many_unchanged }
