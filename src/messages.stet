// What the command says on standard error.
import io
import system

// A mistake in the options or the input, worded for the user.
pub data BadInput { message: Text }

pub fn warn(message: Str) { Log.line(diagnostic(message)) }

pub fn report_error(exit_code: u8, message: Str) -> u8 { io.report(exit_code, diagnostic(message)) }

fn diagnostic(message: Str) -> LogLine { "cheapest-precision: {system.unquoted_line(message)}" }
