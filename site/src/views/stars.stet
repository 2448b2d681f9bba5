import ../rules/photo { most_stars }

pub view Stars(count: Int) {
  <span class="stars" role="img" aria-label={count.with_noun("star", "stars")}>
    <span class="earned">{"★".repeat(count)}</span>
    {"☆".repeat(most_stars - count)}
  </span>
}

// The same, for where there can only be plain text.
pub fn star_text(count: Int) -> Text { "★".repeat(count) + "☆".repeat(most_stars - count) }
