// Small pieces that several screens draw.

// A calculator's number, drawn as the yellow sticker on its back.
pub view Tag(number: Int) { <span class="tag">"#{number}"</span> }

// Says where to find a class, as in "Ms. Rivera, room 114".
pub fn whereabouts(teacher: Str, room: Str) -> Text {
  if room.is_blank() { Text(teacher) } else { "{teacher}, room {room}" }
}
