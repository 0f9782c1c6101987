// Words that change always take the room of their longest, in any font, so that nothing else moves.
pub view Room(longest: Str, children: view()) {
  <span class="room" data-longest={longest}><span>children()</span></span>
}
