// What the screen shows, and what each key does.
import extra/term_ui as ui
import ./amounts { money_text }
import ./catalog { Catalog }

pub fn show(known: Catalog) {
  ui.panel(
    "Companies",
    height: :fill,
    () => for _, company in known.companies {
      ui.label("{company.code} {company.name}, up to {money_text(company.price_limit)}")
    },
  )
  if ui.is_pressed(:char('q'), mods: :ctrl, help: "quit") { ui.quit() }
  ui.key_help()
}
