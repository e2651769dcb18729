test "HELP has a usage for every command, which begins with its name" {
  for at, command in Command.all {
    expect help()[at].words().get(1) == command.name.upper_ascii()
  }
}

test "any line is either parsed or refused" (command: Command, words: List<Text>, noise: List<u8>) {
  _ = parse("{command.name} {words.join(" ")}") catch _ {}
  _ = parse(noise) catch _ {}
}
