// The open screen is in the query string, so that Back works on any host, in any folder.
import router
import ./rules/vehicle { Wheel }
import ./selection

pub table Screen | label: Str {
  yard           | "Yard"
  moves          | "Moves"
  report         | "Report"
  records        | "Records"
}

pub live current = Screen.from_name(router.query("screen") else "") else :yard

pub fn open(screen: Screen) { router.push("?screen={screen.name}") }

pub fn open_wheel(wheel: Wheel) {
  selection.select(wheel)
  open(:yard)
}
