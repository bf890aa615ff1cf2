test verdict {
  [0], false         => "You are in the lead."
  [2], true          => "Bruno wins the game!"
  [0, 3], false      => "You and Marge share the lead."
  [0, 1, 2, 3], true => "You, Pip, Bruno and Marge share the win!"
}
