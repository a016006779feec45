Chapter 1

The ferry was late. Mara counted the gulls on the rail. Nobody had come to meet
her. She picked up her case and walked.

Chapter 2

The house smelled of salt. Mr. Orr had left the key under a stone. "Is anyone
here?" she called. The clock had stopped. She slept in her coat.
