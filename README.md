# Homework Folder Drop Box

An HTTP service that finds the real project in a student's messy folder, and asks only for the files that differ from the teacher's starter kit.
