// Why a change wasn't made. Whatever is refused leaves everything as it was.
pub table Refusal | reason: Str {
  gone            | "That's no longer on the board."
  moved           | "That card isn't where it was, so nothing was changed."
  already_signed  | "That stage has already been signed off."
  already_billed  | "Those hours are already on a change order."
  void            | "That change order is void."
}
