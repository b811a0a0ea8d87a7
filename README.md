# Copied Coursework Hearings

An HTTP service that finds shared passages in online coursework, and takes each case through
screening, the student's reply, a panel and an appeal.
