// What the command says on standard error, and how it shows a folder's name.
import printf
import system
import ./bench { Name }

pub fn report(message: Str) { Log.line("guardband: {system.unquoted_line(message)}") }

pub fn shown(name: Name) -> Text { printf.replace_control_chars(name.utf8_lossy()) }
