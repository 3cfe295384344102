// Prints each of a script's findings, and remembers whether any was wrong.

pub type Report { failures: Size }

pub fn Report.new() -> Report { Report { failures: 0 } }

pub fn Report.add(edit self, is_right: Bool, finding: Str) {
  Console.print("{if is_right { "ok" } else { "WRONG" }}: {finding}")
  if not is_right { @failures += 1 }
}

pub fn Report.exit_code(self) -> u8 {
  if @failures == 0 { 0 } else { 1 }
}
