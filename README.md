# The Copying Room

Keep a library alive for five centuries by copying decaying books, while scribes' mistakes become
part of the text.
