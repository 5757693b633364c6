# claimchart

A full-screen terminal program that helps a patent examiner chart an application's claims against
earlier documents.
