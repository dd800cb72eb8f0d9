// The outline and the seams of each kind of garment, as SVG paths in a square of 100 by 100.
import ../rules/kinds { Kind }

pub table outline(kind: Kind) -> Literal {
  :tee      => "M36 18L20 24L8 42L21 50L28 41V84H72V41L79 50L92 42L80 24L64 18Q50 32 36 18Z"
  :shirt    => "M40 13L24 20Q19 23 17 31L8 76L19 79L29 42L28 84Q50 93 72 84L71 42L81 79L92 76L83 31Q81 23 76 20L60 13Z"
  :blouse   => "M38 16L26 20Q12 26 10 48Q9 56 13 60V65H25V60Q29 54 30 44Q31 62 25 83Q50 91 75 83Q69 62 70 44Q71 54 75 60V65H87V60Q91 56 90 48Q88 26 74 20L62 16L50 34Z"
  :tank     => "M35 13H41Q42 32 50 32Q58 32 59 13H65Q65 34 72 41Q69 62 73 86H27Q31 62 28 41Q35 34 35 13Z"
  :sweater  => "M39 16L24 21Q17 24 15 33L7 76L19 79L27 46V78L29 86H71L73 78V46L81 79L93 76L85 33Q83 24 76 21L61 16Q50 25 39 16Z"
  :trousers => "M33 8H67L71 30L76 93H56L50 36L44 93H24L29 30Z"
  :jeans    => "M32 8H68Q72 22 71 36L68 93H55L50 36L45 93H32L29 36Q28 22 32 8Z"
  :skirt    => "M35 14H65L66 21L83 78Q50 88 17 78L34 21Z"
  :shorts   => "M29 22H71L79 65L55 69L50 47L45 69L21 65Z"
  :dress    => "M41 6L32 9L24 23L32 27L36 22L39 40L22 89Q50 99 78 89L61 40L64 22L68 27L76 23L68 9L59 6L50 20Z"
  :jumpsuit => "M37 5H43L50 19L57 5H63Q63 18 66 23L62 40Q68 52 72 95H54L50 54L46 95H28Q32 52 38 40L34 23Q37 18 37 5Z"
  :cardigan => "M39 15L24 20Q17 23 15 32L7 77L19 80L27 46V88H73V46L81 80L93 77L85 32Q83 23 76 20L61 15L50 46Z"
  :blazer   => "M40 12L21 19Q18 21 17 28L10 79L21 81L29 42Q31 60 26 86L44 89L50 80L56 89L74 86Q69 60 71 42L79 81L90 79L83 28Q82 21 79 19L60 12Z"
  :jacket   => "M39 17L22 24Q17 27 16 34L9 78L21 80L28 46V77H72V46L79 80L91 78L84 34Q83 27 78 24L61 17Z"
  :coat     => "M41 5L25 11Q21 13 20 20L13 66L23 68L31 32L33 48L25 95H75L67 48L69 32L77 68L87 66L80 20Q79 13 75 11L59 5Z"
  :raincoat => "M38 20Q34 4 50 4Q66 4 62 20L75 25Q80 27 81 34L89 73L78 75L70 44L76 92Q50 97 24 92L30 44L22 75L11 73L19 34Q20 27 25 25Z"
  :sneakers => "M10 38Q20 46 30 42L38 33Q54 50 76 54Q92 57 92 68V72Q92 74 89 74H11Q8 74 8 71Q7 52 10 38Z"
  :flats    => "M10 45Q34 62 62 51Q84 53 93 63Q94 68 86 68H30L26 66V69H11Q5 57 10 45Z"
  :heels    => "M17 25Q32 36 44 54Q52 64 66 61Q84 66 92 75Q92 78 86 78H56Q46 78 40 66Q34 55 24 51L22 78H18L15 50Q9 38 17 25Z"
  :boots    => "M21 18H51Q49 38 53 52Q62 62 76 66Q85 69 85 80V83H48L38 79V85H20L19 66Q23 48 21 18Z"
}

// A stroke of no length is drawn as a dot, which makes a button.
pub table seams(kind: Kind) -> Literal {
  :tee      => "M32.5 19.5Q50 38 67.5 19.5M28 41L27 30M72 41L73 30"
  :shirt    => "M40 13L36 23L44 29L50 22L56 29L64 23L60 13L50 22ZM50 22V88M10 70L20 73M90 70L80 73M54 38v0M54 50v0M54 62v0M54 74v0"
  :blouse   => "M50 34q-11-3-10 4q3 4 10-4q11-3 10 4q-3 4-10-4l-4 17M50 34l4 17M13 60H25M87 60H75M30 44L28 24M70 44L72 24"
  :tank     => "M38 14Q39 36 50 36Q61 36 62 14M28 81H72"
  :sweater  => "M35 17.5Q50 32 65 17.5M27 78H73M8 70L20 73M92 70L80 73M36 78v8M43 78v8M50 78v8M57 78v8M64 78v8"
  :trousers => "M32 14H68M50 14V30M39 22L34 89M61 22L66 89"
  :jeans    => "M31 14H69M50 14V33M54 14v11q0 4-4 4M41 14Q40 23 30 24M59 14Q60 23 70 24M32 87H45M55 87H68"
  :skirt    => "M34 21H66M41 21L32 81M50 21V83M59 21L68 81"
  :shorts   => "M28 29H72M50 29V45M39 29Q37 39 26 40M61 29Q63 39 74 40M22 60L46 64M78 60L54 64"
  :dress    => "M39 40H61M38 44.5H62M50 20L41 40M44 50L38 90M56 50L62 90"
  :jumpsuit => "M38 40H62M36 44H64M50 19V40M50 44l-4 9M50 44l5 8"
  :cardigan => "M34 17L47 50V88M66 17L53 50V88M50 56v0M50 66v0M50 76v0M32 68h10v11H32ZM58 68h10v11H58Z"
  :blazer   => "M40 12L50 56L60 12M40 12L33 25L38 28L34 32L50 56L66 32L62 28L67 25L60 12M50 56V80M32 70H42M58 70H68M54 62v0"
  :jacket   => "M39 17L34 28L44 33L50 26L56 33L66 28L61 17L50 26ZM50 26V77M28 70H72M33 41h11v9l-5.5 3L33 50ZM56 41h11v9l-5.5 3L56 50Z"
  :coat     => "M41 5L54 36M59 5L50 26M41 5L34 17L39 20L36 24L54 44V95M59 5L66 17L61 20L64 24L54 36M33 46H67M33 51H67M47 51l-4 15M35 64l-1 11M65 64l1 11"
  :raincoat => "M38 20L50 29L62 20M43 23Q40 10 50 10Q60 10 57 23M50 29V94M32 68h11M57 68h11M54 42v0M54 54v0M45 26v12"
  :sneakers => "M8 66H92M44 40l-5 6M51 45l-4 6M58 49l-3 6M76 54Q70 59 71 66M20 44Q22 56 18 66"
  :flats    => "M9 64H92M64 53l-5-6l7 1l6-3l1 8Z"
  :heels    => "M15 48Q30 50 40 61"
  :boots    => "M20 75H38L49 78H85M30 18V44Q36 52 42 44V18"
}
