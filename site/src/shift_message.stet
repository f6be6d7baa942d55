// What one worker had to say to the next, apart from the loose ends.

pub view Message(from: Str, text: Str) {
  if text.is_blank() { return }
  <div class="message"><p class="eyebrow">"From {from}"</p><p class="written">{text}</p></div>
}
