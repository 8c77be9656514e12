# Study Notes by Passage

An HTTP service that reads the citations in a synagogue's study notes, and gathers the notes around
each group's passage for the week.
