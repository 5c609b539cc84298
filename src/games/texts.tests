// A text that the games of several subjects share.
pub const three_works = """
  # Psalm 23
  The Lord is my shepherd; I shall not want. He maketh me to lie down in green pastures.

  # A season
  A time to be born, and a time to die; a time to kill, and a time to heal.

  # The Tyger
  Tyger Tyger, burning bright, In the forests of the night;
  What immortal hand or eye, Could frame thy fearful symmetry?
  In what distant deeps or skies, Burnt the fire of thine eyes? On what wings dare he aspire?
  """
