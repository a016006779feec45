Chapter 1

The ferry was late. Mara counted the gulls on
the rail. Nobody had come to meet her. She
picked up her case and walked.

Chapter 2

The house smelled of salt. The door stood open.
A kettle was still warm. Someone had laid the
table for two. "Is anyone here?" she called.
She slept in her coat.
