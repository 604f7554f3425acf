// A small world for the models. A model works its answers out from these columns, and calls none of
// the code that it checks.
import ../calls { Call }
import ../territories { Atlas }
import ../territory_table

pub table Station | call: Call | in_1992: Str     | in_1993: Str {
  prague          | "OK1A"     | "Czechoslovakia" | "Czechia"
  visitor         | "OK/JA1A"  | "Czechoslovakia" | "Czechia"
  tokyo           | "JA1A/P"   | "Japan"          | "Japan"
  excepted        | "OK9X"     | "Czechoslovakia" | "Japan"
  sailor          | "JA1A/MM"  | ""               | ""
}

// The same world, as the code is told of it.
pub fn atlas() -> Atlas {
  territory_table.read("""
    match,territory,from,to
    OK,Czechoslovakia,,1992-12-31
    OK,Czechia,1993-01-01,
    JA,Japan,,
    =OK9X,Japan,1993-01-01,
    """)
}
