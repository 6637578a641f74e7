// Plans for the other modules' tests.
import ./links
import ./outline
import ./plan { Plan }

// Makes a plan from three short lists, as in `sample("A > a; b", "B > a", "a,a")`.
pub fn sample(old_paths: Str, new_paths: Str, link_rows: Str) -> Plan {
  links.parse(
    "old,new\n" + link_rows.replace("; ", "\n"),
    outline.parse(old_paths.replace("; ", "\n")),
    outline.parse(new_paths.replace("; ", "\n")),
  )
}
