# One New Word

A full-screen terminal program that helps teachers arrange tagged sentences into lessons.
