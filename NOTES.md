# Notes

## Open questions
- **What does it mean to use a server?** SPEC.md doesn't say. Here a domain uses a server if one of its records points at that address or host name.
- **Should a store outlive the program that built it?** SPEC.md speaks of staff tools but not of files. Here a store can be turned into bytes and opened again, and the caller keeps the bytes.

## Rules that must always hold
1. My domain's records come back exactly as I supplied them: the same text, in the same order, repeats included.
2. A lookup gives me that name's records, and never another domain's.
3. If my domain uses a server, I'm on that server's list, once.
4. If I've overridden a template's server, and none of my other records points at it, I'm not on its list.
5. A template is applied only when it takes less room than storing the records outright.
