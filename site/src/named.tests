// The invented manuals, languages and sentences, by name.
import ./demo { DemoManual }
import ./release { Id, Language, Manual }

pub const safety = Manual("Safety")
pub const installation = Manual("Installation")
pub const operation = Manual("Operation")
pub const maintenance = Manual("Maintenance")
pub const vision = Manual("Vision kit")

pub const english = Language("English")
pub const german = Language("German")
pub const french = Language("French")
pub const spanish = Language("Spanish")
pub const italian = Language("Italian")

pub fn id(manual: DemoManual, number: Int) -> Id { :invented(manual.code, number) }
